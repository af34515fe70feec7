#!/usr/bin/env node
// Prints the cards and the order to PDFs, and reads the sheets back.
import assert from "node:assert/strict";
import { after, test } from "node:test";
import { openBrowser } from "./paper/browser.mjs";
import { hotelKit, hotelWith, planOf, products, spot, typical } from "./paper/plans.mjs";
import { proofread } from "./paper/proofread.mjs";

const browser = await openBrowser(process.env.SITE);
after(() => browser.close());

// Each print is checked against the screen, line by line.
async function print(step, plan, paper) {
  await browser.show(step, plan);
  return proofread(browser, paper);
}

// The "Keep … off" lines of a room's card, which ends where the next room's begins.
function warningsOf(sheets, plan, room) {
  const lines = sheets.flat();
  const starts = plan.site.rooms.map(({ name }) => lines.findIndex((line) => line.match(`^${name}( \\d+)*$`)));
  const at = plan.site.rooms.findIndex(({ name }) => name === room);
  assert(!starts.includes(-1));
  return lines.slice(starts[at], starts[at + 1]).flatMap((line) => line.match(/Keep .*/) ?? []);
}

const hotel = hotelWith(hotelKit);

test("the hotel's cards take three sheets, two to a sheet after the kit's", async () => {
  const sheets = await print("cards", hotel, "A4");
  const rooms = hotel.site.rooms.map(({ name }) => name);
  assert.deepEqual(
    sheets.map((lines) => rooms.filter((room) => lines.some((line) => line.match(`^${room} \\d`)))),
    [[], ["Marble bathroom", "Lobby"], ["Kitchen", "Lounge"]],
  );
});

test("the hotel's order takes one sheet", async () => {
  const sheets = await print("order", hotel, "Letter");
  assert.deepEqual(sheets.map((lines) => lines.at(-2)), ["Total: $159.00"]);
});

test("a line that's hidden, cut off, covered or overprinted isn't taken for read", async () => {
  for (const slip of [
    ".total { display: none }",
    ".total { height: .6em; overflow: hidden }",
    ".total { position: relative } .total::after { content: ''; position: absolute; inset: 0; background: white; print-color-adjust: exact }",
    ".total { position: relative } .total::after { content: 'Overprinted'; position: absolute; right: 0 }",
  ]) {
    await browser.show("order", hotel);
    await browser.run((css) => {
      const styles = new CSSStyleSheet({ media: "print" });
      styles.replaceSync(css);
      document.adoptedStyleSheets = [styles];
    }, slip);
    await assert.rejects(proofread(browser, "Letter"), /can't be read/, slip);
  }
});

test("a long card's last warnings can be read, before the next card begins", async () => {
  const plan = planOf(
    "Annex",
    {
      Lounge: typical("Lounge"),
      Classroom: typical("Classroom"),
      Suite: [...typical("Office"), ...typical("Kitchen"), ...typical("Lobby", { Floor: "Floor 2" })],
      Kitchen: typical("Kitchen"),
    },
    ["suds", "lemon_drop", "night_watch", "slow_soak", "cold_snap", "beeline", "deep_pile", "clean_slate"],
  );
  assert.deepEqual(warningsOf(await print("cards", plan, "A4"), plan, "Suite").slice(-2), [
    "Keep Lemon Drop off Floor 2 and Kick plates, and off what adjoins: Front doors.",
    "Keep Beeline off Carpet and Floor 2, and off what adjoins: Front doors and Kick plates.",
  ]);
});

test("a long card's warnings aren't printed under the next room", async () => {
  const vanities = (count) =>
    Array.from({ length: count }, (_, at) => spot(at ? `Vanity ${at + 1}` : "Vanity", "marble", ["dust"]));
  const plan = planOf(
    "Annex",
    { East: vanities(8), West: vanities(10), Closet: [spot("Basin", "porcelain", ["germs"])] },
    ["daybreak", "long_haul", "skylark", "lemon_drop", "scale_hammer", "rinse_cycle", "white_flag", "short_order", "elbow_grease"],
  );
  const sheets = await print("cards", plan, "Letter");
  assert.deepEqual(["West", "Closet"].map((room) => warningsOf(sheets, plan, room).length), [8, 0]);
});

test("a short card between two long ones is printed, and no sheet is blank", async () => {
  const rooms = {
    East: [
      spot("S9x0y", "marble"),
      spot("S9x1y", "porcelain"),
      spot("S9x2y", "grout"),
      spot("S9x3y", "leather"),
      spot("S9x4y", "porcelain"),
      spot("S9x5y", "tile", ["mud", "rust"], ["S9x2y"]),
      spot("S9x6y", "terrazzo", ["mud", "limescale", "mold"]),
      spot("S9x7y", "porcelain", [], ["S9x6y"]),
      spot("S9x8y", "rubber", ["burnt_food", "soap_scum", "tarnish"]),
    ],
    West: [
      spot("S10x0y", "laminate"),
      spot("S10x1y", "leather"),
      spot("S10x4y", "chrome"),
    ],
    Closet: [
      spot("S11x0y", "brass"),
    ],
    North: [
      spot("S12x0y", "rubber", ["fingerprints", "limescale"]),
      spot("S12x1y", "porcelain", ["drinks", "limescale", "gum"]),
      spot("S12x2y", "upholstery"),
      spot("S12x3y", "tile"),
      spot("S12x4y", "laminate", ["mud", "mold"]),
      spot("S12x5y", "vinyl"),
      spot("S12x6y", "paint"),
    ],
  };
  const plan = planOf("Test", rooms, [
    "long_haul", "odd_job", "suds", "skylark", "scale_hammer", "rinse_cycle", "soft_tide",
    "blast_furnace", "elbow_grease", "slow_soak", "orange_peel", "mirror_finish", "spot_check",
  ]);
  assert.deepEqual(
    warningsOf(await print("cards", plan, "A4"), plan, "Closet"),
    ["Long Haul", "Skylark", "Scale Hammer", "Rinse Cycle", "Blast Furnace"].map((title) => `Keep ${title} off S11x0y.`),
  );
});

for (const [bottles, paper, total] of [[27, "Letter", "$156.00"], [29, "A4", "$188.00"], [19, "Letter, sideways", "$135.00"]]) {
  test(`an order of ${bottles} bottles has its total, on ${paper}`, async () => {
    const lines = (await print("order", hotelWith(products.slice(0, bottles)), paper)).flat();
    assert.equal(lines.filter((line) => line.match(/ bottles? \$[\d.]+$/)).length, bottles);
    assert.equal(lines.at(-2), `Total: ${total}`);
    if (bottles === 27) assert.equal(lines.at(-1), "This order leaves out 4 jobs.");
  });
}

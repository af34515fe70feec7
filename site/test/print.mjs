#!/usr/bin/env node
// Prints the cards and the order to PDFs, and reads the sheets back.
import assert from "node:assert/strict";
import { after, test } from "node:test";
import { openBrowser } from "./paper/browser.mjs";
import { hotelWith } from "./paper/plans.mjs";
import { proofread } from "./paper/proofread.mjs";

const browser = await openBrowser(process.env.SITE);
after(() => browser.close());

// Each print is checked against the screen, line by line.
async function print(step, plan, paper) {
  await browser.show(step, plan);
  return proofread(browser, paper);
}

const hotel = hotelWith(["rinse_cycle", "soft_tide", "quarry", "night_watch", "slow_soak", "deep_pile"]);

test("the hotel's cards take three sheets, two to a sheet after the kit's", async () => {
  const sheets = await print("cards", hotel, "A4");
  const rooms = hotel.site.rooms.map(({ name }) => name);
  assert.deepEqual(
    sheets.map((lines) => rooms.filter((room) => lines.some((line) => line.match(`^${room} \\d`)))),
    [[], ["Marble bathroom", "Lobby"], ["Kitchen", "Lounge"]],
  );
});

test("the hotel's order takes one sheet", async () => {
  const sheets = await print("order", hotel, "Letter");
  assert.deepEqual(sheets.map((lines) => lines.at(-2)), ["Total: $159.00"]);
});

test("a line that's hidden, cut off, covered or overprinted isn't taken for read", async () => {
  for (const slip of [
    ".total { display: none }",
    ".total { height: .6em; overflow: hidden }",
    ".total { position: relative } .total::after { content: ''; position: absolute; inset: 0; background: white; print-color-adjust: exact }",
    ".total { position: relative } .total::after { content: 'Overprinted'; position: absolute; right: 0 }",
  ]) {
    await browser.show("order", hotel);
    await browser.run((css) => {
      const styles = new CSSStyleSheet({ media: "print" });
      styles.replaceSync(css);
      document.adoptedStyleSheets = [styles];
    }, slip);
    await assert.rejects(proofread(browser, "Letter"), /can't be read/, slip);
  }
});

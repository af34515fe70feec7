#!/usr/bin/env node
// Every line that's on screen can be read in print, wherever a sheet happens to end. To try more
// buildings, pass their number.
import { after, test } from "node:test";
import { openBrowser } from "./paper/browser.mjs";
import { dirt, planOf, products, spot, surfaces } from "./paper/plans.mjs";
import { proofreadOnEachPaper } from "./paper/proofread.mjs";

const buildings = Number(process.argv[2] ?? 8);

function randomPlan(seed) {
  const below = (limit) => Math.floor(((seed = (Math.imul(seed, 1664525) + 1013904223) >>> 0) / 2 ** 32) * limit);
  const oneOf = (items) => items[below(items.length)];
  const someOf = (items, most) => [...new Set(Array.from({ length: below(most + 1) }, () => oneOf(items)))];
  const nameOf = (word, at) => `${oneOf([word, word, `${word} by the staff door, on the far side of the hall`, "W".repeat(56)])} ${at}`;
  seed = Math.imul(seed, 2654435761);

  function randomRoom() {
    const names = Array.from({ length: below(oneOf([3, 7, 7, 21, 31])) }, (_, at) => nameOf("Surface", at));
    return names.map((name, at) =>
      spot(name, oneOf(surfaces), someOf(dirt, oneOf([2, 3, 3, 30])), someOf(names.slice(0, at), Math.min(at, 2))),
    );
  }

  const rooms = Array.from({ length: 2 + below(4) }, (_, at) => [nameOf("Room", at), randomRoom()]);
  const plan = planOf(nameOf("Annex", 1), Object.fromEntries(rooms), someOf(products, oneOf([6, 20, 99])));

  // Large figures make the order's columns wide.
  for (const room of plan.site.rooms) {
    room.count = oneOf([1, 1, 40, 999]);
    for (const each of room.spots) each.uses = each.dirt.slice(0, 1).map((job) => [job, { ml: 1 + below(10_000), times: 21 }]);
  }

  return { ...plan, weeks: oneOf([4, 52]), shelf: plan.cart.map((product) => [product, oneOf([0.5, 2, 999.9])]) };
}

const browser = await openBrowser(process.env.SITE);
after(() => browser.close());

for (let seed = 1; seed <= buildings; seed++) {
  test(`random building ${seed}`, async (context) => {
    for (const step of ["cards", "order"]) await proofreadOnEachPaper(context, browser, step, randomPlan(seed));
  });
}

test("a building with no rooms", async (context) => {
  for (const step of ["cards", "order"]) await proofreadOnEachPaper(context, browser, step, planOf("Annex", {}, ["fizz"]));
});

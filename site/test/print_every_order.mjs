#!/usr/bin/env node
// Every line of an order can be read in print, whichever row a sheet ends on.
import { after, test } from "node:test";
import { openBrowser } from "./paper/browser.mjs";
import { hotelWith, products } from "./paper/plans.mjs";
import { proofreadOnEachPaper } from "./paper/proofread.mjs";

const browser = await openBrowser(process.env.SITE);
after(() => browser.close());

for (let bottles = 0; bottles <= products.length; bottles++) {
  test(`the hotel with ${bottles} bottles`, (context) =>
    proofreadOnEachPaper(context, browser, "order", hotelWith(products.slice(0, bottles))));
}

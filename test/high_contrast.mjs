#!/usr/bin/env node
// In a high-contrast theme the browser replaces a page's colors with the person's own, but here the
// colors are the puzzle.
import assert from "node:assert/strict";
import { check } from "./support/browser.mjs";
import { restoreByHints } from "./support/steps.mjs";

async function picture(tab, selector) {
  await tab.waitFor(selector);
  await tab.run("document.getAnimations().forEach((it) => it.finish())");
  const box = await tab.read(selector, "getBoundingClientRect().toJSON()");

  // The edge is left out, since it blends with what's behind.
  const clip = { x: box.x + 2, y: box.y + 2, width: box.width - 4, height: box.height - 4, scale: 1 };
  return (await tab.call("Page.captureScreenshot", { clip })).data;
}

async function expectSameInHighContrast(tab, selector) {
  await tab.setHighContrast(false);
  const usual = await picture(tab, selector);
  await tab.setHighContrast(true);
  assert.ok((await picture(tab, selector)) === usual, `${selector} looks different in high contrast`);
}

async function threadFirstHole(tab, dye) {
  const hole = '[aria-label^="Card 1, hole A:"]';
  await tab.click(`Pick up ${dye}`);
  await tab.click("Card 1, hole A");
  await tab.waitFor(`${hole} .dye-${dye}`);
  return picture(tab, hole);
}

check("a red hole can be told from a gold one", async (tab) => {
  await tab.setHighContrast(true);
  await tab.visit("?belt=bookmark-1");
  assert.ok((await threadFirstHole(tab, "red")) !== (await threadFirstHole(tab, "gold")));
});

check("the spools keep their colors, as does a board with a mark, a clash and a hint", async (tab) => {
  await tab.visit("?belt=bookmark-1");
  await threadFirstHole(tab, "gold");
  await tab.click("Row 1, sun turn");
  await tab.click("Hint");
  await tab.waitFor(".hinted");
  await tab.waitFor("[aria-invalid]");
  await expectSameInHighContrast(tab, ".board");
  await expectSameInHighContrast(tab, ".spools");
});

check("the sheet's strips and threading keep their colors", async (tab) => {
  await tab.visit("?belt=bookmark-1");
  await restoreByHints(tab);
  await expectSameInHighContrast(tab, ".strip");
  for (const dye of ["red", "gold", "white"]) await expectSameInHighContrast(tab, `.swatch.dye-${dye}`);
});

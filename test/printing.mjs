#!/usr/bin/env node
// The Print button, and the rule that every sheet fits one upright A4 page.
import assert from "node:assert/strict";
import { check } from "./support/browser.mjs";
import { kinds, restoreByHints, saveRestoredFirsts, visitWorkshop } from "./support/steps.mjs";

const widestTitle = "W".repeat(40);

// The sizes are in inches, and the margins are wider than Chromium's own.
async function expectOnePage(tab, sheet) {
  const margins = { marginTop: 0.5, marginBottom: 0.5, marginLeft: 0.5, marginRight: 0.5 };
  await tab.waitFor(".loom-warning");
  for (const isHighContrast of [true, false]) {
    await tab.setHighContrast(isHighContrast);
    const { data } = await tab.call("Page.printToPDF", { paperWidth: 8.27, paperHeight: 11.69, ...margins });
    assert.equal(atob(data).match(/\/Type \/Page\b/g).length, 1, `${sheet} isn't one page`);
  }
}

check("the Print button asks the browser to print", async (tab) => {
  await tab.visit("?belt=bookmark-1");
  await restoreByHints(tab);
  await tab.run("var prints = 0; window.print = () => { prints += 1 }");
  await tab.click("Print the band");
  assert.equal(await tab.run("prints"), 1);
});

check("each kind of belt's sheet is one page, with shapes or without", async (tab) => {
  await saveRestoredFirsts(tab);
  for (const kind of kinds) {
    await tab.visit(`?belt=${kind}-1`);
    await tab.click("See its band");
    for (const shapes of ["off", "on"]) {
      await expectOnePage(tab, `a ${kind}'s sheet with shapes ${shapes}`);
      await tab.click("Shapes for colors");
    }
  }
});

// The sheet is tallest with the most cards, and its strips' length goes up and down with the rows.
check("the workshop's sheet is one page, for 12 cards and any number of rows, and for 4 cards", async (tab) => {
  const sizes = [[4, 4], [4, 16], ...Array.from({ length: 13 }, (_, at) => [12, at + 4])];
  for (const [cards, rows] of sizes) {
    await visitWorkshop(tab, widestTitle, cards, rows);
    await tab.click("Weave the band");
    assert.equal(await tab.read(".finale h2"), widestTitle);
    await expectOnePage(tab, `the sheet for ${cards} cards and ${rows} rows`);
  }
});

// Its heading is longer than the workshop's, and 13 rows make the tallest strips.
check("the sheet for a link's belt is one page", async (tab) => {
  await visitWorkshop(tab, widestTitle, 12, 13);
  await tab.click("Set as a puzzle");
  await tab.click("Play it");
  await restoreByHints(tab);
  await expectOnePage(tab, "the sheet");
});

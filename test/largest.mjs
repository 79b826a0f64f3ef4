#!/usr/bin/env node
// The longest link, the largest belt worn by hand, and a chest that has every belt.
import assert from "node:assert/strict";
import { check, find, site } from "./support/browser.mjs";
import { kinds, saveRestoredFirsts, visitWorkshop } from "./support/steps.mjs";

const longestTitle = "🧶".repeat(40);

async function setLargestDraft(tab, wear) {
  await visitWorkshop(tab, longestTitle, 12, 16);
  await tab.click("Set as a puzzle");
  await tab.click(wear);
  assert.equal(await tab.read('[aria-label="Wear"] [aria-pressed="true"]'), wear);
}

const readLink = (tab) => tab.read("input[readonly]", "value");
const readStitches = (tab) => tab.run(`[...document.querySelectorAll(".stitch")].map((it) => it.ariaLabel)`);

check("the longest link adds at most 500 characters, and opens", async (tab) => {
  await setLargestDraft(tab, "Bare");
  const link = await readLink(tab);
  assert.ok(link.length - site.length <= 500, "the link is too long");
  await tab.visit(link);
  assert.equal(await tab.read(".belt-title h2"), longestTitle);
});

// Clicking each stitch twice over wears away all that can go.
for (const wear of ["Heavy", "Bare"]) {
  check(`the link opens the largest ${wear} belt once every stitch has been touched`, async (tab) => {
    await setLargestDraft(tab, wear);
    const untouched = await readStitches(tab);
    for (const label of [...untouched, ...untouched]) await tab.click(label.split(":")[0]);
    const touched = await readStitches(tab);
    assert.notDeepEqual(touched, untouched);
    await tab.visit(await readLink(tab));
    await tab.waitFor(".belt-title");
    assert.deepEqual(await readStitches(tab), touched);
  });
}

check("the chest lists all 3,996 belts as unfinished", async (tab) => {
  await saveRestoredFirsts(tab);
  await tab.run(`for (const kind of ${JSON.stringify(kinds)}) for (let number = 1; number <= 999; number++) {
    localStorage.setItem("marks-" + kind + "-" + number, '{"turns":[[{"pack":0,"row":0},"back"]]}');
  }`);
  await tab.visit("?belt=garter-500");
  await tab.click("Chest");
  await tab.waitFor('.unfinished [href$="=bookmark-1"]');
  assert.equal(await tab.read(".unfinished li", "ariaSetSize"), "3996");
  await tab.run(`${find("dialog")}.scrollTop = 1e9`);
  await tab.waitFor('.unfinished [href$="=sash-999"]');
});

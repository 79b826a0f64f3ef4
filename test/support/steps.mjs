// The steps that the scripts share.
import { find } from "./browser.mjs";

export const kinds = ["bookmark", "garter", "girdle", "sash"];

// Saves a draft that has all three packs and all five colors, and opens the workshop on it.
export async function visitWorkshop(tab, title, cardCount, rowCount) {
  const dyes = ["red", "gold", "blue", "green", "white"];
  const cards = Array.from({ length: cardCount }, (_, at) => ({
    dyes: [0, 1, 2, 3].map((hole) => dyes[(at + hole) % 5]),
    twist: at % 2 ? "z" : "s",
    emblem: ["sun", "moon", "star"][at % 3],
  }));
  const rows = Array.from({ length: rowCount }, (_, at) => ["forward", "back", at % 7 < 4 ? "forward" : "back"]);
  await tab.save("workshop", { title, cards, rows });
  await tab.visit("?workshop");
  await tab.waitFor(`[aria-label^="Row ${rowCount}, card ${cardCount}:"]`);
}

// Puts the first belt of each kind in the chest.
export function saveRestoredFirsts(tab) {
  return tab.save("chest", { slugs: kinds.map((kind) => `${kind}-1`) });
}

// Takes hint after hint, and waits for the band. No mark may be wrong.
export async function restoreByHints(tab) {
  await tab.click("Hint");
  do {
    await tab.click("Mark it");
    await tab.click("Hint");
  } while (await tab.run(`${find(".hinting")} !== null`));
  await tab.waitFor(".loom-warning");
}

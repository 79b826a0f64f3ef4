#!/usr/bin/env node
// Tries things on the built page that a page test can't: a high-contrast theme, in which the browser
// replaces a page's colors with the person's own, printing, the longest link, the largest belt worn
// by hand, and a chest that has every belt.
import assert from "node:assert/strict";
import { spawn } from "node:child_process";
import { once } from "node:events";
import { existsSync, mkdtempSync, readFileSync, rmSync } from "node:fs";
import { createServer } from "node:http";
import { tmpdir } from "node:os";
import { extname, join } from "node:path";
import { setTimeout as sleep } from "node:timers/promises";

const types = { ".html": "text/html", ".js": "text/javascript", ".css": "text/css" };
const server = createServer((request, response) => {
  const { pathname } = new URL(request.url, "http://localhost");
  const file = join(process.env.SITE, pathname === "/" ? "index.html" : pathname);
  if (!existsSync(file)) return response.writeHead(404).end();
  response.writeHead(200, { "content-type": types[extname(file)] ?? "text/plain" });
  response.end(readFileSync(file));
}).listen(0, "127.0.0.1").unref();
await once(server, "listening");

const profile = mkdtempSync(join(tmpdir(), "card-weaver-"));
const chromium = spawn(
  process.env.CHROME_PATH ?? "chromium",
  [
    "--headless", "--no-sandbox", "--hide-scrollbars", "--remote-debugging-pipe", `--user-data-dir=${profile}`,
    "--disable-partial-raster", // Otherwise an edge's pixels depend on what was repainted last.
  ],
  { stdio: ["ignore", "ignore", "ignore", "pipe", "pipe"], timeout: 300_000 },
);

const waiting = new Map();
let unread = "", lastId = 0, sessionId;
chromium.stdio[4].setEncoding("utf8").on("data", (text) => {
  const messages = (unread + text).split("\0");
  unread = messages.pop();
  for (const reply of messages.map((it) => JSON.parse(it))) waiting.get(reply.id)?.(reply);
});

async function call(method, params) {
  const id = ++lastId;
  chromium.stdio[3].write(`${JSON.stringify({ id, method, params, sessionId })}\0`);
  const { result, error } = await new Promise((resolve) => waiting.set(id, resolve));
  assert.equal(error ?? result.exceptionDetails, undefined);
  return result;
}

async function run(expression) {
  return (await call("Runtime.evaluate", { expression, returnByValue: true })).result.value;
}

const find = (selector) => `document.querySelector(${JSON.stringify(selector)})`;

async function waitFor(selector) {
  while (!(await run(`${find(selector)} !== null`))) await sleep(20);
}

async function click(selector) {
  await waitFor(selector);
  await run(`${find(selector)}.click()`);
}

async function visit(slug) {
  await call("Page.navigate", { url: `http://127.0.0.1:${server.address().port}/?belt=${slug}` });
  await waitFor(`[aria-current][href$="=${slug}"]`);
}

// Saves a draft that has all three packs and all five colors, and opens the workshop on it.
async function visitWorkshop(title, cardCount, rowCount) {
  const dyes = ["red", "gold", "blue", "green", "white"];
  const cards = Array.from({ length: cardCount }, (_, at) => ({
    dyes: [0, 1, 2, 3].map((hole) => dyes[(at + hole) % 5]),
    twist: at % 2 ? "z" : "s",
    emblem: ["sun", "moon", "star"][at % 3],
  }));
  const rows = Array.from({ length: rowCount }, (_, at) => ["forward", "back", at % 7 < 4 ? "forward" : "back"]);
  await run(`localStorage.setItem("workshop", ${JSON.stringify(JSON.stringify({ title, cards, rows }))})`);
  await run("document.body.replaceChildren()");
  await call("Page.navigate", { url: `http://127.0.0.1:${server.address().port}/?workshop` });
  await waitFor(`.stitch:nth-child(${cardCount * rowCount}):last-child`);
}

// A hint has to be showing.
async function takeAllHints() {
  do {
    await click(".hinting button");
    await click(".tools > :last-child");
  } while (await run(`${find(".hinting")} !== null`));
}

async function setContrast(value) {
  const features = [{ name: "forced-colors", value }, { name: "prefers-reduced-motion", value: "reduce" }];
  await call("Emulation.setEmulatedMedia", { features });
}

async function picture(selector) {
  await waitFor(selector);
  await run("document.getAnimations().forEach((it) => it.finish())");
  const box = await run(`${find(selector)}.getBoundingClientRect().toJSON()`);

  // The edge is left out, since it blends with what's behind.
  const clip = { x: box.x + 2, y: box.y + 2, width: box.width - 4, height: box.height - 4, scale: 1 };
  return (await call("Page.captureScreenshot", { clip })).data;
}

async function expectSameInHighContrast(selector) {
  await setContrast("none");
  const usual = await picture(selector);
  await setContrast("active");
  assert.ok((await picture(selector)) === usual, `${selector} looks different in high contrast`);
}

// The sizes are in inches, and the margins are wider than Chromium's own.
async function countPagesOnA4() {
  const margins = { marginTop: 0.5, marginBottom: 0.5, marginLeft: 0.5, marginRight: 0.5 };
  const { data } = await call("Page.printToPDF", { paperWidth: 8.27, paperHeight: 11.69, ...margins });
  return atob(data).match(/\/Type \/Page\b/g).length;
}

try {
  const { targetId } = await call("Target.createTarget", { url: "about:blank" });
  ({ sessionId } = await call("Target.attachToTarget", { targetId, flatten: true }));
  await call("Emulation.setDeviceMetricsOverride", { width: 1280, height: 1600, deviceScaleFactor: 1, mobile: false });
  await setContrast("active");
  await visit("bookmark-1");

  const hole = '[aria-label^="Card 1, hole A"]';
  await click(hole);
  await waitFor(`${hole} .dye-red`);
  const red = await picture(hole);
  await click('[aria-label="Pick up gold"]');
  await click(hole);
  await waitFor(`${hole} .dye-gold`);
  assert.ok((await picture(hole)) !== red, "a red hole looks just like a gold one");

  // The board now has a mark, a letter, a clash, the cursor and a hint on it.
  await click('[aria-label^="Row 1, sun turn"]');
  await click(".tools > :last-child");
  await waitFor(".hinted");
  await expectSameInHighContrast(".board");
  await expectSameInHighContrast(".spools");

  await takeAllHints();
  await expectSameInHighContrast(".strip");
  for (const dye of ["red", "gold", "white"]) await expectSameInHighContrast(`.swatch.dye-${dye}`);

  await run("var prints = 0; window.print = () => { prints += 1 }");
  await click(".actions .primary");
  assert.equal(await run("prints"), 1, "the button didn't ask the browser to print");

  const kinds = ["bookmark", "garter", "girdle", "sash"];
  await run(`localStorage.setItem("chest", '${JSON.stringify({ slugs: kinds.map((it) => `${it}-1`) })}')`);
  await run(`localStorage.removeItem("marks-bookmark-1")`);
  for (const kind of kinds) {
    await visit(`${kind}-1`);
    await click(".kept button");
    await waitFor(".loom-warning");
    for (const shapes of ["off", "on"]) {
      assert.equal(await countPagesOnA4(), 1, `with shapes ${shapes}, a ${kind}'s sheet isn't one page`);
      await click(".threads button");
    }
  }

  // The sheet is tallest with the most cards, and its strips' length goes up and down with the rows.
  const sizes = [[4, 4], [4, 16], ...Array.from({ length: 13 }, (_, at) => [12, at + 4])];
  for (const [cards, rows] of sizes) {
    await visitWorkshop("W".repeat(40), cards, rows);
    await click("aside .row > :first-child");
    await waitFor(".loom-warning");
    assert.equal(await run(`${find(".finale h2")}.textContent`), "W".repeat(40));
    assert.equal(await countPagesOnA4(), 1, `the sheet for ${cards} cards and ${rows} rows isn't one page`);
  }

  // This is the longest link that there can be.
  await visitWorkshop("🧶".repeat(40), 12, 16);
  await click("aside .row > .primary");
  await click(".segmented > :last-child");
  await waitFor('.segmented > :last-child[aria-pressed="true"]');
  const link = await run(`${find("input[readonly]")}.value`);
  assert.ok(link.length - `http://127.0.0.1:${server.address().port}/`.length <= 500, "the link is too long");
  await call("Page.navigate", { url: link });
  await waitFor(".belt-title");
  assert.equal(await run(`${find(".belt-title h2")}.textContent`), "🧶".repeat(40));

  // Every stitch of the largest belt is clicked, and then again, which wears away all that can go.
  const readStitches = () => run(`[...document.querySelectorAll(".stitch")].map((it) => it.ariaLabel)`);
  await visitWorkshop("🧶".repeat(40), 12, 16);
  await click("aside .row > .primary");
  await waitFor(".segmented");
  const heavy = await readStitches();
  for (let at = 0; at < 2 * heavy.length; at++) await click(`.stitch:nth-child(${(at % heavy.length) + 1})`);
  const touched = await readStitches();
  assert.notDeepEqual(touched, heavy);
  await call("Page.navigate", { url: await run(`${find("input[readonly]")}.value`) });
  await waitFor(".belt-title");
  assert.deepEqual(await readStitches(), touched);

  // A link's belt has a longer heading than the workshop's, and 13 rows make the tallest strips.
  await visitWorkshop("W".repeat(40), 12, 13);
  await click("aside .row > .primary");
  await click("aside a.button");
  await click(".tools > [aria-pressed]:last-child");
  await takeAllHints();
  await waitFor(".loom-warning");
  assert.equal(await countPagesOnA4(), 1, "the sheet for a link's belt isn't one page");

  await run(`for (const kind of ${JSON.stringify(kinds)}) for (let number = 1; number <= 999; number++) {
    localStorage.setItem("marks-" + kind + "-" + number, '{"turns":[[{"pack":0,"row":0},"back"]]}');
  }`);
  await visit("garter-500");
  await click(".masthead > :last-child");
  await waitFor('.unfinished [href$="=bookmark-1"]');
  assert.equal(await run(`${find(".unfinished li")}.ariaSetSize`), "3996");
  await run(`${find("dialog")}.scrollTop = 1e9`);
  await waitFor('.unfinished [href$="=sash-999"]');
} finally {
  // If it were killed, its helpers could go on writing to the profile.
  sessionId = undefined;
  call("Browser.close");
  await once(chromium, "close");
  server.close();
  rmSync(profile, { recursive: true, force: true, maxRetries: 10 });
}

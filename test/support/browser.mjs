// Drives the built page in Chromium, for the scripts that try what a page test can't.
import assert from "node:assert/strict";
import { spawn } from "node:child_process";
import { once } from "node:events";
import { existsSync, mkdtempSync, readFileSync, rmSync } from "node:fs";
import { createServer } from "node:http";
import { tmpdir } from "node:os";
import { extname, join } from "node:path";
import { after, test } from "node:test";
import { setTimeout as sleep } from "node:timers/promises";

const types = { ".html": "text/html", ".js": "text/javascript", ".css": "text/css" };
const server = createServer((request, response) => {
  const { pathname } = new URL(request.url, "http://localhost");
  const file = join(process.env.SITE, pathname === "/" ? "index.html" : pathname);
  if (!existsSync(file)) return response.writeHead(404).end();
  response.writeHead(200, { "content-type": types[extname(file)] ?? "text/plain" });
  response.end(readFileSync(file));
}).listen(0, "127.0.0.1").unref();
await once(server, "listening");

export const site = `http://127.0.0.1:${server.address().port}/`;

const profile = mkdtempSync(join(tmpdir(), "card-weaver-"));
const chromium = spawn(
  process.env.CHROME_PATH ?? "chromium",
  [
    "--headless", "--no-sandbox", "--hide-scrollbars", "--remote-debugging-pipe", `--user-data-dir=${profile}`,
    "--disable-partial-raster", // Otherwise an edge's pixels depend on what was repainted last.
  ],
  { stdio: ["ignore", "ignore", "ignore", "pipe", "pipe"], timeout: 300_000 },
);

const waiting = new Map();
let unread = "", lastId = 0;
chromium.stdio[4].setEncoding("utf8").on("data", (text) => {
  const messages = (unread + text).split("\0");
  unread = messages.pop();
  for (const reply of messages.map((it) => JSON.parse(it))) waiting.get(reply.id)?.(reply);
});

async function call(method, params, sessionId) {
  const id = ++lastId;
  chromium.stdio[3].write(`${JSON.stringify({ id, method, params, sessionId })}\0`);
  const { result, error } = await new Promise((resolve) => waiting.set(id, resolve));
  assert.equal(error ?? result.exceptionDetails, undefined);
  return result;
}

after(async () => {
  // If it were killed, its helpers could go on writing to the profile.
  call("Browser.close");
  await once(chromium, "close");
  server.close();
  rmSync(profile, { recursive: true, force: true, maxRetries: 10 });
});

// Each check has a tab of its own, in which nothing is saved.
export function check(title, steps) {
  test(title, async () => {
    const { browserContextId } = await call("Target.createBrowserContext");
    try {
      const { targetId } = await call("Target.createTarget", { url: "about:blank", browserContextId });
      const { sessionId } = await call("Target.attachToTarget", { targetId, flatten: true });
      const tab = new Tab(sessionId);
      await tab.call("Emulation.setDeviceMetricsOverride", { width: 1280, height: 1600, deviceScaleFactor: 1, mobile: false });
      await tab.setHighContrast(false);
      await tab.visit(site);
      await steps(tab);
    } finally {
      await call("Target.disposeBrowserContext", { browserContextId });
    }
  });
}

export const find = (selector) => `document.querySelector(${JSON.stringify(selector)})`;

// A spot's label goes on, after a colon, to say what's in it.
const findControl = (name) => `[...document.querySelectorAll("a, button")]
  .find((it) => (it.ariaLabel ?? it.textContent).split(":")[0].trim() === ${JSON.stringify(name)})`;

class Tab {
  constructor(sessionId) {
    this.sessionId = sessionId;
  }

  call(method, params) {
    return call(method, params, this.sessionId);
  }

  async run(expression) {
    return (await this.call("Runtime.evaluate", { expression, returnByValue: true })).result.value;
  }

  async waitUntil(expression) {
    const deadline = Date.now() + 60_000;
    while (!(await this.run(`Boolean(${expression})`))) {
      assert.ok(Date.now() < deadline, `waited a minute for ${expression}`);
      await sleep(20);
    }
  }

  waitFor(selector) {
    return this.waitUntil(find(selector));
  }

  async read(selector, property = "textContent") {
    await this.waitFor(selector);
    return this.run(`${find(selector)}.${property}`);
  }

  async click(name) {
    await this.waitUntil(findControl(name));
    await this.run(`${findControl(name)}.click()`);
  }

  // The old page is emptied first, so that it can't be taken for the new one.
  async visit(address) {
    await this.run("document.body.replaceChildren()");
    await this.call("Page.navigate", { url: new URL(address, site).href });
    await this.waitFor("main");
  }

  save(key, value) {
    return this.run(`localStorage.setItem(${JSON.stringify(key)}, ${JSON.stringify(JSON.stringify(value))})`);
  }

  // Motion is always reduced, so that a band is whole at once.
  setHighContrast(isOn) {
    const features = [
      { name: "forced-colors", value: isOn ? "active" : "none" },
      { name: "prefers-reduced-motion", value: "reduce" },
    ];
    return this.call("Emulation.setEmulatedMedia", { features });
  }
}

#!/usr/bin/env node
// After one visit, the built page has to open with no server, take her notes and keep her ride.
// A page test has no service worker, so this drives Chromium itself, by its DevTools protocol.
import assert from "node:assert/strict";
import { spawn } from "node:child_process";
import { once } from "node:events";
import { mkdtemp, readFile, rm } from "node:fs/promises";
import { createServer } from "node:http";
import { tmpdir } from "node:os";
import { extname, join } from "node:path";
import { setTimeout as sleep } from "node:timers/promises";

const { SITE, CHROME, CHROME_PATH } = process.env;
const patienceMs = 30_000;

// The site is meant to work in any folder.
const folder = "/handlebar/";
const types = { ".html": "text/html", ".js": "text/javascript", ".css": "text/css" };

// With a weak signal, a request is neither answered nor refused.
let isSignalWeak = false;

// Nothing may go into the browser's own cache, or that could pass for working offline.
async function serve(request, response) {
  if (isSignalWeak) return;
  const path = new URL(request.url, address).pathname;
  const file = path.slice(folder.length) || "index.html";
  const body = path.startsWith(folder) && (await readFile(join(SITE, file)).catch(() => null));
  response.writeHead(body ? 200 : 404, {
    "content-type": types[extname(file)] ?? "application/octet-stream",
    "cache-control": "no-store",
  });
  response.end(body || "");
}

// Starts the browser, opens the page, takes the steps and closes the browser again.
async function visit(profile, steps) {
  const flags = ["--headless", "--remote-debugging-pipe", "--disable-background-networking"];
  if (process.getuid?.() === 0) flags.push("--no-sandbox"); // Chromium has none for root.
  flags.push(`--user-data-dir=${profile}`);
  const browser = spawn(CHROME_PATH ?? CHROME ?? "chromium", flags, {
    stdio: ["ignore", "ignore", "ignore", "pipe", "pipe"],
    timeout: 4 * patienceMs,
  });
  await once(browser, "spawn");
  const exited = once(browser, "exit");
  const send = connect(browser, exited);
  try {
    const { targetId } = await send("Target.createTarget", { url: "about:blank" });
    const { sessionId } = await send("Target.attachToTarget", { targetId, flatten: true });
    const { errorText } = await send("Page.navigate", { url: address }, sessionId);
    assert.ok(!errorText, `the page didn't open: ${errorText}`);
    await steps(pageOf((method, params) => send(method, params, sessionId)));
  } finally {
    send("Browser.close").catch(() => {});
    await exited;
  }
}

// Each message on the pipes is JSON, and ends with a zero byte.
function connect(browser, exited) {
  const [, , , input, output] = browser.stdio;
  const waiting = new Map();
  let lastId = 0;
  let unread = "";
  output.setEncoding("utf8").on("data", (chunk) => {
    const messages = (unread + chunk).split("\0");
    unread = messages.pop();
    for (const message of messages.map((text) => JSON.parse(text))) {
      waiting.get(message.id)?.(message);
    }
  });

  return async (method, params, sessionId) => {
    const id = ++lastId;
    const replied = new Promise((resolve) => waiting.set(id, resolve));
    input.write(JSON.stringify({ id, method, params, sessionId }) + "\0");
    const reply = await Promise.race([replied, exited.then(() => null)]);
    assert.ok(reply, `the browser went before it answered ${method}`);
    assert.ok(!reply.error, `${method}: ${reply.error?.message}`);
    return reply.result;
  };
}

function pageOf(send) {
  // Runs `read` in the page until it gives the value that's expected.
  async function expect(expected, read, ...args) {
    const expression = `(${read})(...${JSON.stringify(args)})`;
    const deadline = Date.now() + patienceMs;
    for (;;) {
      const { result } = await send("Runtime.evaluate", { expression, awaitPromise: true });
      const found = result.value;
      if (found === expected) return;
      if (Date.now() > deadline) assert.equal(found, expected, `${expression} gave ${found}`);
      await sleep(50);
    }
  }

  const textOf = (selector) => document.querySelector(selector)?.textContent.trim();
  const focus = (selector) => {
    document.querySelector(selector)?.focus();
    return document.activeElement.matches(selector);
  };
  const click = (label) => {
    const button = [...document.querySelectorAll("button:enabled")].find(
      (it) => (it.ariaLabel ?? it.textContent.trim()) === label,
    );
    button?.click();
    return button !== undefined;
  };

  return {
    expect,
    shows: (selector, text) => expect(text, textOf, selector),
    click: (label) => expect(true, click, label),
    async type(selector, text) {
      await expect(true, focus, selector);
      await send("Input.insertText", { text });
    },
  };
}

async function giveReading(page, button, reading) {
  await page.click(button);
  await page.type("#reading", reading);
  await page.click("Save");
}

const server = createServer(serve).listen(0, "127.0.0.1");
await once(server, "listening");
const address = `http://127.0.0.1:${server.address().port}${folder}`;
const profile = await mkdtemp(join(tmpdir(), "handlebar-"));
try {
  // She only glances at the sample, so the editor has never been shown.
  await visit(profile, async (page) => {
    await page.shows(".water .place", "Cairn spring");
    await page.expect("activated", async () => {
      return (await navigator.serviceWorker.getRegistration())?.active?.state;
    });
  });

  isSignalWeak = true;
  await visit(profile, (page) => page.shows(".water .place", "Cairn spring"));

  server.close().closeAllConnections();
  await assert.rejects(fetch(address), "the server should be gone");

  // Her odometer counts a fifth more than the notes, so the spring is at 136.
  await visit(profile, async (page) => {
    await page.shows(".water .place", "Cairn spring");
    await page.expect("flex", () => getComputedStyle(document.querySelector(".overview")).display);
    await page.click("Use my own notes");
    await page.type("textarea", "0 Low village\n10 Bridge\n30 Spring\n40 Hut");
    await page.click("Use these notes");
    await giveReading(page, "Tap Low village", "100");
    await giveReading(page, "Tap Bridge", "112");
    await page.shows(".water .odometer", "136.0");
  });

  await visit(profile, async (page) => {
    await page.shows(".water .place", "Spring");
    await page.shows(".water .odometer", "136.0");
  });
} finally {
  server.close().closeAllConnections();
  await rm(profile, { recursive: true, force: true, maxRetries: 5 });
}

#!/usr/bin/env node
// Ctrl-scroll zooms the traces about the pointer. A page test's `scroll_by` leaves out the keys
// that are held, so this turns the wheel over the built page through Chromium's own protocol.
import assert from "node:assert/strict";
import { spawn } from "node:child_process";
import { once } from "node:events";
import { mkdtempSync, readFile, rmSync } from "node:fs";
import { createServer } from "node:http";
import { tmpdir } from "node:os";
import { extname, join } from "node:path";
import { setTimeout as sleep } from "node:timers/promises";

const CTRL = 2;
const TYPES = { ".html": "text/html", ".js": "text/javascript", ".css": "text/css" };

const server = createServer((request, response) => {
  const path = request.url === "/" ? "index.html" : new URL(request.url, "http://site").pathname;
  readFile(join(process.env.SITE, path), (error, bytes) => {
    response.writeHead(error ? 404 : 200, { "content-type": TYPES[extname(path)] ?? "" });
    response.end(bytes);
  });
}).listen(0, "127.0.0.1");
await once(server, "listening");

const profile = mkdtempSync(join(tmpdir(), "ctrl-scroll-"));
const flags = ["--headless", "--remote-debugging-pipe", "--window-size=1280,1000"];

// Chromium has no sandbox for root. It only loads this site.
if (process.getuid() === 0) flags.push("--no-sandbox");
const chromium = spawn(process.env.CHROME_PATH ?? "chromium", [...flags, `--user-data-dir=${profile}`], {
  stdio: ["ignore", "ignore", "ignore", "pipe", "pipe"],
  timeout: 120_000,
});

// Each message is JSON that ends in a zero byte.
const waiting = [];
let unread = "";
chromium.stdio[4].setEncoding("utf8").on("data", (text) => {
  const messages = (unread + text).split("\0");
  unread = messages.pop();
  for (const message of messages.map((json) => JSON.parse(json))) waiting[message.id]?.(message);
});

async function call(method, params, sessionId) {
  const id = waiting.length;
  const reply = new Promise((resolve) => waiting.push(resolve));
  chromium.stdio[3].write(JSON.stringify({ id, method, params, sessionId }) + "\0");
  const { error, result } = await Promise.race([reply, exited]);
  assert.ok(result, `${method}: ${error?.message ?? "Chromium has gone"}`);
  return result;
}

const exited = once(chromium, "exit");
try {
  const url = `http://127.0.0.1:${server.address().port}/`;
  const { targetId } = await call("Target.createTarget", { url });
  const { sessionId } = await call("Target.attachToTarget", { targetId, flatten: true });
  const inPage = async (fn) => {
    const params = { expression: `(${fn})()`, returnByValue: true, awaitPromise: true };
    return (await call("Runtime.evaluate", params, sessionId)).result.value;
  };

  // Cursor B stands at 80 s, so the pointer is put on its line.
  const read = () => inPage(async () => {
    await new Promise((done) => requestAnimationFrame(() => requestAnimationFrame(done)));
    const labeled = (label) => document.querySelector(`[aria-label="${label}"]`);
    const area = labeled("Time").getBoundingClientRect();
    const [first, second] = [...document.querySelectorAll(".tick")]
      .map((tick) => ({ at: parseFloat(tick.textContent), left: parseFloat(tick.style.left) }));
    return {
      x: area.x + area.width * parseFloat(labeled("Cursor B").parentElement.style.left) / 100,
      y: area.y + 50,
      seconds: (100 * (second.at - first.at) / (second.left - first.left)).toFixed(1),
      now: labeled("Time").ariaValueText,
      wasPrevented: window.wasPrevented,
    };
  });

  while (!(await inPage(() => !!document.querySelector("#scrubber")).catch(() => false))) {
    assert.ok(chromium.exitCode === null && !chromium.killed, "the page never opened");
    await sleep(100);
  }

  await inPage(() => addEventListener("wheel", (event) => (window.wasPrevented = event.defaultPrevented)));
  const start = await read();
  const turn = async (deltaY, notches) => {
    const wheel = { type: "mouseWheel", x: start.x, y: start.y, deltaX: 0, deltaY, modifiers: CTRL };
    for (let notch = 0; notch < notches; notch++) {
      await call("Input.dispatchMouseEvent", wheel, sessionId);
      await read();
    }

    return read();
  };

  // A notch zooms by 1.35, so four show 36.1 s of the 120.
  assert.equal(start.seconds, "120.0");
  const zoomed = await turn(-100, 4);
  assert.equal(zoomed.seconds, "36.1");
  assert.ok(Math.abs(zoomed.x - start.x) < 4, "what's under the pointer stays there");
  assert.equal(zoomed.now, start.now);
  assert.ok(zoomed.wasPrevented, "the browser doesn't zoom the whole page too");
  assert.equal((await turn(100, 5)).seconds, "120.0");
} finally {
  await call("Browser.close").catch(() => chromium.kill());
  await exited;
  server.close();
  rmSync(profile, { recursive: true, force: true, maxRetries: 5 });
}

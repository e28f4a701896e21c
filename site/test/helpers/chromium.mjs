// Drives the built page through Chromium's own protocol, for what a page test can't do.
import assert from "node:assert/strict";
import { spawn } from "node:child_process";
import { once } from "node:events";
import { mkdtempSync, readFile, rmSync } from "node:fs";
import { createServer } from "node:http";
import { tmpdir } from "node:os";
import { extname, join } from "node:path";
import { setTimeout as sleep } from "node:timers/promises";

const TYPES = { ".html": "text/html", ".js": "text/javascript", ".css": "text/css" };

// Gives `steps` a function that opens the page in a new tab, and clears up after them.
export async function withChromium(steps) {
  const server = createServer((request, response) => {
    const path = request.url === "/" ? "index.html" : new URL(request.url, "http://site").pathname;
    readFile(join(process.env.SITE, path), (error, bytes) => {
      response.writeHead(error ? 404 : 200, { "content-type": TYPES[extname(path)] ?? "" });
      response.end(bytes);
    });
  }).listen(0, "127.0.0.1");
  await once(server, "listening");

  const profile = mkdtempSync(join(tmpdir(), "chromium-"));
  const flags = ["--headless", "--remote-debugging-pipe", "--window-size=1280,1000"];

  // Chromium has no sandbox for root. It only loads this site.
  if (process.getuid() === 0) flags.push("--no-sandbox");
  const chromium = spawn(process.env.CHROME_PATH ?? "chromium", [...flags, `--user-data-dir=${profile}`], {
    stdio: ["ignore", "ignore", "ignore", "pipe", "pipe"],
    timeout: 300_000,
  });
  const exited = once(chromium, "exit");

  // Each message is JSON that ends in a zero byte.
  const waiting = [];
  let unread = "";
  chromium.stdio[4].setEncoding("utf8").on("data", (text) => {
    const messages = (unread + text).split("\0");
    unread = messages.pop();
    for (const message of messages.map((json) => JSON.parse(json))) waiting[message.id]?.(message);
  });

  async function call(method, params, sessionId) {
    const id = waiting.length;
    const reply = new Promise((resolve) => waiting.push(resolve));
    chromium.stdio[3].write(JSON.stringify({ id, method, params, sessionId }) + "\0");
    const { error, result } = await Promise.race([reply, exited]);
    assert.ok(result, `${method}: ${error?.message ?? "Chromium has gone"}`);
    return result;
  }

  async function openTab() {
    const url = `http://127.0.0.1:${server.address().port}/`;
    const { targetId } = await call("Target.createTarget", { url });
    const { sessionId } = await call("Target.attachToTarget", { targetId, flatten: true });
    const send = (method, params) => call(method, params, sessionId);
    const inPage = async (fn, ...values) => {
      const expression = `(${fn})(...${JSON.stringify(values)})`;
      const reply = await send("Runtime.evaluate", { expression, returnByValue: true, awaitPromise: true });
      assert.ok(!reply.exceptionDetails, reply.result.description);
      return reply.result.value;
    };

    while (!(await inPage(() => !!document.querySelector("#scrubber")).catch(() => false))) {
      assert.ok(chromium.exitCode === null && !chromium.killed, "the page never opened");
      await sleep(100);
    }

    // Clicks the control that has this label, or types in it.
    const use = (label, text) => inPage(async (label, text) => {
      const control = [...document.querySelectorAll("button, input")].find((it) =>
        [it.ariaLabel, it.textContent, it.labels[0]?.textContent].some((name) => name?.trim() === label));
      if (text === null) {
        control.click();
      } else {
        control.value = text;
        for (const name of ["input", "change"]) control.dispatchEvent(new Event(name, { bubbles: true }));
      }

      await new Promise((done) => requestAnimationFrame(() => requestAnimationFrame(done)));
    }, label, text);

    return { send, inPage, use };
  }

  try {
    await steps(openTab);
  } finally {
    await call("Browser.close").catch(() => chromium.kill());
    await exited;
    server.close();
    rmSync(profile, { recursive: true, force: true, maxRetries: 5 });
  }
}

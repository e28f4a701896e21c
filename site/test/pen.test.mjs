#!/usr/bin/env node
// A pen on the traces waits as a finger does. A page test has no pen, so this puts one on the built
// page through Chromium's own protocol.
import assert from "node:assert/strict";
import { withChromium } from "./helpers/chromium.mjs";

await withChromium(async (openTab) => {
  const { send, inPage } = await openTab();
  const place = await inPage(() => {
    const area = document.querySelector("#scrubber").getBoundingClientRect();
    return { x: area.x + area.width * 102 / 120, y: area.y + 50 };
  });

  const headingAfter = async (type) => {
    await send("Input.dispatchMouseEvent", { type, ...place, button: "left", clickCount: 1, pointerType: "pen" });
    return inPage(async () => {
      await new Promise((done) => requestAnimationFrame(() => requestAnimationFrame(done)));
      return document.querySelector(".sketch h2").textContent;
    });
  };

  assert.equal(await headingAfter("mousePressed"), "The tower at 32.50 s");
  assert.equal(await headingAfter("mouseReleased"), "The tower at 102.00 s");
});

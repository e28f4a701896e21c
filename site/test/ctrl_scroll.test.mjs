#!/usr/bin/env node
// Ctrl-scroll zooms the traces about the pointer. A page test's `scroll_by` leaves out the keys
// that are held, so this turns the wheel over the built page through Chromium's own protocol.
import assert from "node:assert/strict";
import { withChromium } from "./helpers/chromium.mjs";

const CTRL = 2;

await withChromium(async (openTab) => {
  const { send, inPage } = await openTab();

  // Cursor B stands at 80 s, so the pointer is put on its line.
  const read = () => inPage(async () => {
    await new Promise((done) => requestAnimationFrame(() => requestAnimationFrame(done)));
    const labeled = (label) => document.querySelector(`[aria-label="${label}"]`);
    const area = labeled("Time").getBoundingClientRect();
    const [first, second] = [...document.querySelectorAll(".tick")]
      .map((tick) => ({ at: parseFloat(tick.textContent), left: parseFloat(tick.style.left) }));
    return {
      x: area.x + area.width * parseFloat(labeled("Cursor B").parentElement.style.left) / 100,
      y: area.y + 50,
      seconds: (100 * (second.at - first.at) / (second.left - first.left)).toFixed(1),
      now: labeled("Time").ariaValueText,
      wasPrevented: window.wasPrevented,
    };
  });

  await inPage(() => addEventListener("wheel", (event) => (window.wasPrevented = event.defaultPrevented)));
  const start = await read();
  const turn = async (deltaY, notches) => {
    const wheel = { type: "mouseWheel", x: start.x, y: start.y, deltaX: 0, deltaY, modifiers: CTRL };
    for (let notch = 0; notch < notches; notch++) {
      await send("Input.dispatchMouseEvent", wheel);
      await read();
    }

    return read();
  };

  // A notch zooms by 1.35, so four show 36.1 s of the 120.
  assert.equal(start.seconds, "120.0");
  const zoomed = await turn(-100, 4);
  assert.equal(zoomed.seconds, "36.1");
  assert.ok(Math.abs(zoomed.x - start.x) < 4, "what's under the pointer stays there");
  assert.equal(zoomed.now, start.now);
  assert.ok(zoomed.wasPrevented, "the browser doesn't zoom the whole page too");
  assert.equal((await turn(100, 5)).seconds, "120.0");
});

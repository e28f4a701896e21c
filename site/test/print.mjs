#!/usr/bin/env node
// A printout shows what the screen does. A page test's `set_printing` keeps the backgrounds and has
// no sheets, so this has Chromium print the built page, and reads the PDF.
import assert from "node:assert/strict";
import test from "node:test";
import { withChromium } from "./chromium.mjs";
import { INK, print, wholeTraces } from "./printout.mjs";

const CURSOR = "#0b7569";
const PLAYHEAD = "#15171a";
const SETTINGS = [false, true].flatMap((landscape) => [false, true].map((printBackground) => ({ landscape, printBackground })));

await withChromium(async (openTab) => {
  for (const settings of SETTINGS) {
    await test(`the opening page has its traces, cursors and playhead, with ${JSON.stringify(settings)}`, async () => {
      const marks = await print(await openTab(), settings);
      const traces = wholeTraces(marks);
      assert.equal(traces.length, 10);

      // The roof's trace runs the whole way, as the others have to.
      const { left, width } = traces[0].box;
      const secondsAt = (x) => 120 * (x - left) / width;
      const isNear = (x, seconds) => Math.abs(secondsAt(x) - seconds) < 0.4;
      assert.ok(traces.every(({ box }) => isNear(box.left, 0) && isNear(box.right, 120)));
      for (const [color, seconds] of [[CURSOR, 20], [CURSOR, 80], [PLAYHEAD, 32.5]]) {
        const isLine = (mark) => mark.color === color && mark.box.width < 3 && isNear(mark.box.left + mark.box.width / 2, seconds);
        const lines = marks.filter(isLine);
        const crosses = (trace) => lines.some(({ sheet, box }) => sheet === trace.sheet && box.bottom < trace.box.bottom && box.top > trace.box.top);
        assert.ok(traces.every(crosses), `the line at ${seconds} s`);
      }

      const dots = marks.find((mark) => mark.color === INK && mark.lineWidth === 4);
      assert.deepEqual(dots.hidden, []);
      assert.ok(dots.points.filter(([x]) => secondsAt(x) > 20 && secondsAt(x) < 80).length > 60);
    });
  }
});

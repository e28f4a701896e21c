#!/usr/bin/env node
// A printout shows what the screen does. A page test's `set_printing` keeps the backgrounds and has
// no sheets, so this has Chromium print the built page, and reads the PDF.
import assert from "node:assert/strict";
import test from "node:test";
import { withChromium } from "./chromium.mjs";
import { INK, print, wholeTraces } from "./printout.mjs";

const CURSOR = "#0b7569";
const PLAYHEAD = "#15171a";
const PAPERS = ["#ffffff", "#fffdf8", "#f3efe6"];
const SETTINGS = [false, true].flatMap((landscape) => [false, true].map((printBackground) => ({ landscape, printBackground })));
const FLOORS = ["B1", ...Array.from({ length: 20 }, (_, below) => `${below + 1}F`), "Roof"];
const SPANS = FLOORS.slice(1).map((ceiling, floor) => `${FLOORS[floor]}–${ceiling}`);

// The sensors, the limit and the rounds set the panels' heights, and so where the sheets end.
async function rehearse({ send, use }, seed) {
  let state = seed + 1;
  const below = (count) => (state = (state * 48271) % 2147483647) % count;
  await use(["Under Tokyo", "Nankai Trough", "Off Ibaraki"][seed % 3]);
  await use("Drill no.", 1 + below(9999));
  await use("Lean limit: 1 in", [200, 100, 300, 100_000][below(4)]);
  await use("Sensors");
  if (seed % 4 === 3) await use("Every floor");
  else for (let count = below(20); count > 0; count--) await use(FLOORS[1 + below(20)]);
  await use("Done");

  const unvisited = [...SPANS];
  for (let round = 0; round < seed % 5; round++) {
    for (let team = below(2); team < 3; team++) await use(`Send a team to ${unvisited.splice(below(unvisited.length), 1)}`);
    await use("Send teams");
  }

  if (seed % 5 > 0 && seed % 2 === 0) await use("Show what really happened");
  await use(["Shaking", "With drift", "Movement"][below(3)]);
  await use(SPANS[below(21)]);
  for (let count = below(3); count > 0; count--) await use("Zoom in");
  await send("Emulation.setEmulatedMedia", { features: [{ name: "prefers-color-scheme", value: ["light", "dark"][below(2)] }] });
}

// Every mark, apart from the tint of the paper under them all.
function painted(marks) {
  const isTint = ({ color, box }) => PAPERS.includes(color) && box.width > marks[0].box.width - 2;
  return marks.filter((mark) => !isTint(mark)).map(({ sheet, text, color, box }) =>
    `${text ?? color} on sheet ${sheet} at ${box.left.toFixed()}, ${box.top.toFixed()}`);
}

await withChromium(async (openTab) => {
  for (const settings of SETTINGS) {
    await test(`the opening page has its traces, cursors and playhead, with ${JSON.stringify(settings)}`, async () => {
      const marks = await print(await openTab(), settings);
      const traces = wholeTraces(marks);
      assert.equal(traces.length, 10);

      // The roof's trace runs the whole way, as the others have to.
      const { left, width } = traces[0].box;
      const secondsAt = (x) => 120 * (x - left) / width;
      const isNear = (x, seconds) => Math.abs(secondsAt(x) - seconds) < 0.4;
      assert.ok(traces.every(({ box }) => isNear(box.left, 0) && isNear(box.right, 120)));
      for (const [color, seconds] of [[CURSOR, 20], [CURSOR, 80], [PLAYHEAD, 32.5]]) {
        const isLine = (mark) => mark.color === color && mark.box.width < 3 && isNear(mark.box.left + mark.box.width / 2, seconds);
        const lines = marks.filter(isLine);
        const crosses = (trace) => lines.some(({ sheet, box }) => sheet === trace.sheet && box.bottom < trace.box.bottom && box.top > trace.box.top);
        assert.ok(traces.every(crosses), `the line at ${seconds} s`);
      }

      const dots = marks.find((mark) => mark.color === INK && mark.lineWidth === 4);
      assert.deepEqual(dots.hidden, []);
      assert.ok(dots.points.filter(([x]) => secondsAt(x) > 20 && secondsAt(x) < 80).length > 60);
    });
  }

  for (let seed = 0; seed < 12; seed++) {
    const tab = await openTab();
    await rehearse(tab, seed);
    for (const landscape of [false, true]) {
      const title = `drawn drill ${seed}, in ${landscape ? "landscape" : "portrait"},`;
      const marks = await print(tab, { landscape, printBackground: false });
      await test(`${title} is the same with background graphics as without`, async () => {
        assert.deepEqual(painted(marks), painted(await print(tab, { landscape, printBackground: true })));
      });
    }
  }
});

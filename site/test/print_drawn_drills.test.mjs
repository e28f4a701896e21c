#!/usr/bin/env node
// Prints twelve drawn drills. They're apart from print.test.mjs so that each script takes under a minute.
import assert from "node:assert/strict";
import test from "node:test";
import { withChromium } from "./helpers/chromium.mjs";
import { FLOORS, PANEL, SPANS, assertShows, print, readScreen } from "./helpers/printout.mjs";

const PAPERS = ["#ffffff", PANEL, "#f3efe6"];

// The sensors, the limit and the rounds set the panels' heights, and so where the sheets end.
async function rehearse({ send, use }, seed) {
  let state = seed + 1;
  const below = (count) => (state = (state * 48271) % 2147483647) % count;
  await use(["Under Tokyo", "Nankai Trough", "Off Ibaraki"][seed % 3]);
  await use("Drill no.", 1 + below(9999));
  await use("Lean limit: 1 in", [200, 100, 300, 100_000][below(4)]);
  await use("Sensors");
  if (seed % 4 === 3) await use("Every floor");
  else for (let count = below(20); count > 0; count--) await use(FLOORS[1 + below(20)]);
  await use("Done");

  const unvisited = [...SPANS];
  for (let round = 0; round < seed % 5; round++) {
    for (let team = below(2); team < 3; team++) await use(`Send a team to ${unvisited.splice(below(unvisited.length), 1)}`);
    await use("Send teams");
  }

  if (seed % 5 > 0 && seed % 2 === 0) await use("Show what really happened");
  await use(["Shaking", "With drift", "Movement"][below(3)]);
  await use(SPANS[below(21)]);
  for (let count = below(3); count > 0; count--) await use("Zoom in");
  await send("Emulation.setEmulatedMedia", { features: [{ name: "prefers-color-scheme", value: ["light", "dark"][below(2)] }] });
}

// Every mark, apart from the tint of the paper under them all.
function painted(marks) {
  const isTint = ({ color, box }) => PAPERS.includes(color) && box.width > marks[0].box.width - 2;
  return marks.filter((mark) => !isTint(mark)).map(({ sheet, text, color, box }) =>
    `${text ?? color} on sheet ${sheet} at ${box.left.toFixed()}, ${box.top.toFixed()}`);
}

await withChromium(async (openTab) => {
  for (let seed = 0; seed < 12; seed++) {
    const tab = await openTab();
    await rehearse(tab, seed);
    const screen = await readScreen(tab);
    for (const landscape of [false, true]) {
      const title = `drawn drill ${seed}, in ${landscape ? "landscape" : "portrait"},`;
      const marks = await print(tab, { landscape, printBackground: false });
      await test(`${title} is the same with background graphics as without`, async () => {
        assert.deepEqual(painted(marks), painted(await print(tab, { landscape, printBackground: true })));
      });

      await test(`${title} has the screen's words and traces, and no panel over another`, () => {
        assertShows(marks, screen);
      });
    }
  }
});

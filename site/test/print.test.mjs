#!/usr/bin/env node
// A printout shows what the screen does. A page test's `set_printing` keeps the backgrounds and has
// no sheets, so this has Chromium print the built page, and reads the PDF.
import assert from "node:assert/strict";
import test from "node:test";
import { withChromium } from "./helpers/chromium.mjs";
import { FLOORS, INK, SPANS, assertShows, legibleText, print, readScreen, wholeTraces } from "./helpers/printout.mjs";

const CURSOR = "#0b7569";
const PLAYHEAD = "#15171a";
const STANDINGS = ["#c2361c", "#946000", "#566988"];
const SETTINGS = [false, true].flatMap((landscape) => [false, true].map((printBackground) => ({ landscape, printBackground })));

function assertHas(marks, phrases) {
  const text = legibleText(marks);
  assert.deepEqual(phrases.filter((phrase) => !text.includes(phrase.replaceAll(" ", ""))), []);
}

// The opening drill's sketch. Its figures are painted in the ranking's order.
function assertHasSketch(marks) {
  const figures = [
    ["1/144 est.", 3], ["1/152", 1], ["1/177 est.", 4], ["1/187 est.", 4], ["1/223 est.", 5], ["1/382", 1],
    ["≥ 1/497 est.", 2], ["1/968", 1],
  ];
  assertHas(marks, [
    `The tower at 32.50 s Sway drawn ×19 ${figures.map(([figure, count]) => figure.repeat(count)).join("")}`,
    FLOORS.join(""),
    "Sensor Saturated Measured Estimate (est.) ≥ Lower bound",
  ]);

  // The bars are the rectangles that begin at the same place as one that's "Not seen over".
  const { left } = marks.find(({ color }) => color === STANDINGS[2]).box;
  const isBar = ({ color, isOpaque, points, box }) =>
    STANDINGS.includes(color) && isOpaque !== undefined && points.length === 2 && Math.abs(box.left - left) < 0.1;
  assert.equal(marks.filter((mark) => isBar(mark) && mark.hidden.length === 0).length, 21);
}

await withChromium(async (openTab) => {
  for (const settings of SETTINGS) {
    await test(`the opening page has its traces, cursors and playhead, with ${JSON.stringify(settings)}`, async () => {
      const marks = await print(await openTab(), settings);
      const traces = wholeTraces(marks);
      assert.equal(traces.length, 10);

      // The roof's trace runs the whole way, as the others have to.
      const { left, width } = traces[0].box;
      const secondsAt = (x) => 120 * (x - left) / width;
      const isNear = (x, seconds) => Math.abs(secondsAt(x) - seconds) < 0.4;
      assert.ok(traces.every(({ box }) => isNear(box.left, 0) && isNear(box.right, 120)));
      for (const [color, seconds] of [[CURSOR, 20], [CURSOR, 80], [PLAYHEAD, 32.5]]) {
        const isLine = (mark) => mark.color === color && mark.box.width < 3 && isNear(mark.box.left + mark.box.width / 2, seconds);
        const lines = marks.filter(isLine);
        const crosses = (trace) => lines.some(({ sheet, box }) => sheet === trace.sheet && box.bottom < trace.box.bottom && box.top > trace.box.top);
        assert.ok(traces.every(crosses), `the line at ${seconds} s`);
      }

      const dots = marks.find((mark) => mark.color === INK && mark.lineWidth === 4);
      assert.deepEqual(dots.hidden, []);
      assert.ok(dots.points.filter(([x]) => secondsAt(x) > 20 && secondsAt(x) < 80).length > 60);
    });

    await test(`the opening page has the whole sketch, with ${JSON.stringify(settings)}`, async () => {
      assertHasSketch(await print(await openTab(), settings));
    });
  }

  await test("a finished drill has its marks, its shading, the log, the debrief and the caution", async () => {
    const tab = await openTab();
    for (const label of ["Send a team to 5F–6F", "Send a team to 9F–10F", "Send teams", "Show what really happened", "Movement"]) {
      await tab.use(label);
    }

    const marks = await print(tab, { landscape: false, printBackground: false });
    assertHasSketch(marks);
    assertHas(marks, [
      "Peak Heavy Moderate B1",
      "Unknown after the sensor saturated",
      "5F–6F Data center Critical 30 min Heavy: doors jammed",
      "9F–10F Call center 30 min Moderate: walls cracked",
      "You reached 1 of the 3 that leaned furthest",
      "The weak story is 5F–6F.",
      "How far the visited spans really leaned 5F–6F Data center Critical 1/139 9F–10F Call center 1/186",
      "They can't show that the building is safe.",
    ]);

    // The roof saturated just after 32 s.
    const [roof, next] = wholeTraces(marks);
    const shading = marks.find(({ sheet, color, box }) => sheet === roof.sheet && color === "pattern" && box.top > next.box.top && box.height > 10);
    assert.ok(Math.abs(roof.box.width / next.box.width - 32 / 120) < 0.01);
    assert.ok(Math.abs(shading.box.left - roof.box.right) < 2 && Math.abs(shading.box.right - next.box.right) < 2);
  });

  await test("the traces are whole wherever a landscape sheet ends in their panel", async () => {
    const tab = await openTab();
    for (const label of ["Sensors", "Every floor", "Done"]) await tab.use(label);
    for (const floor of FLOORS.slice(1, 11)) {
      assertShows(await print(tab, { landscape: true, printBackground: false }), await readScreen(tab));
      for (const label of ["Sensors", floor, "Done"]) await tab.use(label);
    }
  });

  await test("the shading is explained, though paper's lanes are too narrow for its label", async () => {
    const tab = await openTab();
    for (const label of ["Movement", "20F–Roof"]) await tab.use(label);
    for (const lastSecond of [55, 45, 39, 36]) {
      await tab.use("Last second", lastSecond);
      for (const landscape of [false, true]) {
        const marks = await print(tab, { landscape, printBackground: false });
        assertHas(marks, ["Unknown after the sensor saturated"]);
      }
    }
  });

  await test("the notices of Time one sway are printed, and cover nothing", async () => {
    const tab = await openTab();
    await tab.use("Off Ibaraki");
    for (let count = 0; count < 3; count++) await tab.use("Time one sway");

    // They stay for as long as one has the focus.
    await tab.inPage(() => document.querySelector(".toast button").focus());
    const screen = await readScreen(tab);
    assert.equal(screen.words.filter((word) => word === "freely,").length, 3);
    for (const settings of SETTINGS) assertShows(await print(tab, settings), screen);
  });

  for (const labels of [["Help"], ["Sensors"], ["Send a team to 5F–6F", "Send teams", "Nankai Trough"]]) {
    await test(`the dialog that ${labels.at(-1)} opens is printed, and so is the page behind it`, async () => {
      const tab = await openTab();
      for (const label of labels) await tab.use(label);
      await tab.inPage(() => Promise.all(document.getAnimations().map(({ finished }) => finished)));
      const screen = await readScreen(tab);
      for (const landscape of [false, true]) assertShows(await print(tab, { landscape, printBackground: false }), screen);
    });
  }

  await test("the longest page is whole, with every sensor, twelve reports and every span over the limit", async () => {
    const tab = await openTab();
    await tab.use("Lean limit: 1 in", 100_000);
    for (const label of ["Sensors", "Every floor", "Done", "Movement"]) await tab.use(label);
    for (const [index, span] of SPANS.slice(0, 12).entries()) {
      await tab.use(`Send a team to ${span}`);
      if (index % 3 === 2) await tab.use("Send teams");
    }

    await tab.use("Show what really happened");
    const screen = await readScreen(tab);
    for (const landscape of [false, true]) assertShows(await print(tab, { landscape, printBackground: false }), screen);
  });
});

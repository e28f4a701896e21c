// Prints the page on A4, and tells what can be seen on the paper.
import assert from "node:assert/strict";
import { overlap, readSheets } from "./pdf.mjs";

export const INK = "#1f3a66";
export const PANEL = "#fffdf8";
export const FLOORS = ["B1", ...Array.from({ length: 20 }, (_, below) => `${below + 1}F`), "Roof"];
export const SPANS = FLOORS.slice(1).map((ceiling, floor) => `${FLOORS[floor]}–${ceiling}`);

// Gives every mark, with the number of its `sheet` and those of its points that are `hidden`.
export async function print(tab, { landscape, printBackground }) {
  const { data } = await tab.send("Page.printToPDF", { paperWidth: 8.27, paperHeight: 11.69, landscape, printBackground });
  return readSheets(Buffer.from(data, "base64")).flatMap((marks, sheet) => marks.map((mark, index) => {
    // A line or a dot may cross a mark, as the playhead does.
    const covers = marks.slice(index + 1).filter(({ isOpaque, box }) => isOpaque && box.width > 10 && box.height > 10);
    const isHidden = (point) => !holds(mark.clip, point, 1)
      || covers.some(({ box, clip }) => holds(box, point, -1) && holds(clip, point, -1));
    return { ...mark, sheet, hidden: mark.points.filter(isHidden) };
  }));
}

function holds(box, [x, y], slack) {
  return box.left - slack <= x && x <= box.right + slack && box.bottom - slack <= y && y <= box.top + slack;
}

// A zoomed trace begins and ends with a sample that's out of sight.
export function wholeTraces(marks) {
  return marks.filter((mark) => mark.color === INK && mark.lineWidth === 1 && mark.points.length > 20 && mark.hidden.length <= 2);
}

// The letters that are whole, uncovered and clear of any other, with no spaces.
export function legibleText(marks) {
  const letters = marks.filter((mark) => mark.text?.trim() && mark.hidden.length === 0);
  const collide = (a, b) => {
    const { width, height } = overlap(a.box, b.box);
    return a !== b && a.sheet === b.sheet && width > 2.5 && height > 1;
  };

  return letters.filter((letter) => !letters.some((other) => collide(letter, other))).map(({ text }) => text).join("");
}

// What a printout has to have: the screen's words, and the number of its traces.
export function readScreen(tab) {
  return tab.inPage(() => {
    const droppedColumns = ".ranking :is(td, th):is(:nth-child(4), :nth-child(6), :nth-child(7), :nth-child(8))";
    const texts = [...document.querySelectorAll("label input")].map((field) => field.value);
    const walker = document.createTreeWalker(document.body, NodeFilter.SHOW_TEXT);
    while (walker.nextNode()) {
      const { data, parentElement } = walker.currentNode;
      if (parentElement.getBoundingClientRect().height > 1 && !parentElement.closest(droppedColumns)) texts.push(data);
    }

    const traces = [...document.querySelectorAll(".lane .ink")].filter((path) => path.getAttribute("d").split(",").length > 21);
    return { words: texts.join(" ").normalize("NFKC").match(/\S+/g), traceCount: traces.length };
  });
}

// Each word has to be on the paper as often as it's on the screen.
function missingWords(screen, marks) {
  const text = legibleText(marks);
  return [...new Set(screen.words)].filter((word) => text.split(word).length - 1 < screen.words.filter((other) => other === word).length);
}

// A panel is known by its color, and by being larger than a row of the table.
function coveredPanels(marks) {
  const panels = marks.filter(({ color, box }) => color === PANEL && box.width > 300 && box.height > 90 && box.width < marks[0].box.width - 2);
  return panels.filter((panel, index) => panels.slice(index + 1).some((later) => {
    const { width, height } = overlap(panel.box, later.box);
    return later.sheet === panel.sheet && width > 1 && height > 1;
  }));
}

export function assertShows(marks, screen) {
  assert.deepEqual(
    { missing: missingWords(screen, marks), traceCount: wholeTraces(marks).length, covered: coveredPanels(marks).length },
    { missing: [], traceCount: screen.traceCount, covered: 0 },
  );
}

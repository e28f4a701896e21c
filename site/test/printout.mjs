// Prints the page on A4, and tells what can be seen on the paper.
import { overlap, readSheets } from "./pdf.mjs";

export const INK = "#1f3a66";

// Gives every mark, with the number of its `sheet` and those of its points that are `hidden`.
export async function print(tab, { landscape, printBackground }) {
  const { data } = await tab.send("Page.printToPDF", { paperWidth: 8.27, paperHeight: 11.69, landscape, printBackground });
  return readSheets(Buffer.from(data, "base64")).flatMap((marks, sheet) => marks.map((mark, index) => {
    // A line or a dot may cross a mark, as the playhead does.
    const covers = marks.slice(index + 1).filter(({ isOpaque, box }) => isOpaque && box.width > 10 && box.height > 10);
    const isHidden = (point) => !holds(mark.clip, point, 1)
      || covers.some(({ box, clip }) => holds(box, point, -1) && holds(clip, point, -1));
    return { ...mark, sheet, hidden: mark.points.filter(isHidden) };
  }));
}

function holds(box, [x, y], slack) {
  return box.left - slack <= x && x <= box.right + slack && box.bottom - slack <= y && y <= box.top + slack;
}

// A zoomed trace begins and ends with a sample that's out of sight.
export function wholeTraces(marks) {
  return marks.filter((mark) => mark.color === INK && mark.lineWidth === 1 && mark.points.length > 20 && mark.hidden.length <= 2);
}

// The letters that are whole, uncovered and clear of any other, with no spaces.
export function legibleText(marks) {
  const letters = marks.filter((mark) => mark.text?.trim() && mark.hidden.length === 0);
  const collide = (a, b) => {
    const { width, height } = overlap(a.box, b.box);
    return a !== b && a.sheet === b.sheet && width > 2.5 && height > 1;
  };

  return letters.filter((letter) => !letters.some((other) => collide(letter, other))).map(({ text }) => text).join("");
}

// Reads what Chromium painted in a PDF. It knows only as much of the format as Chromium uses here.
import { inflateSync } from "node:zlib";

// Gives each sheet's marks, in the order they were painted. Lengths are in CSS pixels, and y goes up.
// Every mark has `points`, the `box` around them and the box of its `clip`. A letter also has `text`,
// and a shape has `color` and either `lineWidth` or `isOpaque`.
export function readSheets(pdf) {
  const found = pdf.toString("latin1").matchAll(/(\d+) 0 obj\n([^]*?)\nendobj/g);
  const objects = new Map([...found].map(([, id, body]) => [id, body]));
  const follow = (object, key) => objects.get(object.match(new RegExp(`/${key} \\[?(\\d+) 0 R`))[1]);
  const fonts = new Map();

  function paint(source, state, marks) {
    const saved = [];
    let operands = [], path = [], outlines = 0, pen = 0, lineStart = [1, 0, 0, 1, 0, 0];
    const place = (x, y) => apply(state.matrix, x, y);
    const endPath = () => ((outlines = 0), path.splice(0));
    const add = (points, rest) => marks.push({ points, box: boxAround(points), clip: state.clip, ...rest });
    for (const [token] of source.matchAll(/<<.*?>>|<\w*>|\/?[^\s<\/[\]]+/g)) {
      if (!/^[a-zA-Z]/.test(token)) {
        operands.push(token);
        continue;
      }

      const numbers = operands.map(Number);

      // A resource such as /F5 is named after its object's number.
      const id = operands[0]?.slice(2);
      switch (token) {
        case "q": saved.push({ ...state }); break;
        case "Q": state = saved.pop(); break;
        case "cm": state.matrix = multiply(numbers, state.matrix); break;
        case "rg": state.fill = hex(numbers); break;
        case "RG": state.stroke = hex(numbers); break;
        case "scn": state.fill = "pattern"; break;
        case "gs":
          state.alpha = Number(objects.get(id).match(/\/ca (\S+)/)?.[1] ?? state.alpha);
          state.lineWidth = Number(objects.get(id).match(/\/LW (\S+)/)?.[1] ?? state.lineWidth);
          break;
        case "m": outlines++; path.push(place(...numbers)); break;
        case "l": case "c": case "v": case "y": path.push(place(...numbers.slice(-2))); break;
        case "re": {
          const [x, y, width, height] = numbers;
          outlines++;
          path.push(place(x, y), place(x + width, y + height));
          break;
        }

        // A border is filled or clipped to one outline inside another, and leaves its middle clear.
        case "W": case "W*":
          state.clip = overlap(state.clip, boxAround(path));
          state.isHollow ||= outlines > 1;
          break;
        case "f": case "f*": {
          const isSolid = outlines === 1 && !state.isHollow && state.fill !== "pattern";
          add(endPath(), { color: state.fill, isOpaque: isSolid && state.alpha * state.groupAlpha === 1 });
          break;
        }
        case "S": add(endPath(), { color: state.stroke, lineWidth: state.lineWidth }); break;
        case "n": endPath(); break;
        case "Do": paint(stream(objects.get(id)), { ...state, groupAlpha: state.alpha }, marks); break;
        case "Tf":
          if (!fonts.has(id)) {
            fonts.set(id, readFont(stream(follow(objects.get(id), "ToUnicode")), follow(objects.get(id), "DescendantFonts")));
          }

          [state.font, state.size] = [fonts.get(id), numbers[1]];
          break;
        case "Tm": [lineStart, pen] = [numbers, 0]; break;
        case "Td": [lineStart, pen] = [multiply([1, 0, 0, 1, ...numbers], lineStart), 0]; break;
        case "Tj":
          for (const [code] of operands[0].matchAll(/\w{4}/g)) {
            const { text, width } = state.font(parseInt(code, 16));
            const corners = [[pen, 0], [(pen += width * state.size), 0.7 * state.size]];
            add(corners.map((corner) => place(...apply(lineStart, ...corner))), { text });
          }
      }

      operands = [];
    }

    return marks;
  }

  const start = { matrix: [96 / 72, 0, 0, 96 / 72, 0, 0], clip: boxAround([[0, 0], [9999, 9999]]), alpha: 1, groupAlpha: 1 };
  return [...objects.values()]
    .filter((object) => object.startsWith("<</Type /Page\n"))
    .map((page) => paint(stream(follow(page, "Contents")), { ...start }, []));
}

function stream(object) {
  return inflateSync(Buffer.from(object.slice(object.indexOf(" stream\n") + 8), "latin1")).toString("latin1");
}

// Gives a function from a glyph's number to its text, and its width in ems.
function readFont(toUnicode, descendant) {
  const texts = new Map(), widths = new Map();
  const pairs = toUnicode.slice(toUnicode.indexOf("endcodespacerange"));
  for (const [, first, last = first, units] of pairs.matchAll(/^<(\w+)> (?:<(\w+)> )?<(\w+)>$/gm)) {
    for (let step = 0; step <= parseInt(last, 16) - parseInt(first, 16); step++) {
      const text = String.fromCharCode(...units.match(/\w{4}/g).map((unit) => parseInt(unit, 16) + step));
      texts.set(parseInt(first, 16) + step, text.normalize("NFKC"));
    }
  }

  const listed = descendant.match(/\/W \[(.*)\]/)?.[1] ?? "";
  for (const [, first, each, last, shared] of listed.matchAll(/(\d+) (?:\[(.*?)\]|(\d+) (\S+))/g)) {
    const run = each?.split(" ") ?? Array(last - first + 1).fill(shared);
    run.forEach((width, step) => widths.set(Number(first) + step, width));
  }

  const usual = descendant.match(/\/DW ([\d.]+)/)?.[1] ?? 1000;
  return (glyph) => ({ text: texts.get(glyph) ?? "?", width: (widths.get(glyph) ?? usual) / 1000 });
}

const hex = (parts) => `#${parts.map((part) => Math.round(part * 255).toString(16).padStart(2, "0")).join("")}`;
const apply = ([a, b, c, d, e, f], x, y) => [a * x + c * y + e, b * x + d * y + f];

function multiply([a, b, c, d, e, f], outer) {
  const linear = [...outer.slice(0, 4), 0, 0];
  return [...apply(linear, a, b), ...apply(linear, c, d), ...apply(outer, e, f)];
}

function boxAround(points) {
  const [xs, ys] = [0, 1].map((axis) => points.map((point) => point[axis]));
  return box(Math.min(...xs), Math.min(...ys), Math.max(...xs), Math.max(...ys));
}

export function overlap(a, b) {
  return box(Math.max(a.left, b.left), Math.max(a.bottom, b.bottom), Math.min(a.right, b.right), Math.min(a.top, b.top));
}

function box(left, bottom, right, top) {
  return { left, bottom, right, top, width: right - left, height: top - bottom };
}

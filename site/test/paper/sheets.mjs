// Reads a PDF from Chromium as a person would read the sheets. A letter that's cut off, painted over
// or printed on top of another is still in the file, but it isn't among those that can be read.
import { inflateSync } from "node:zlib";

// Returns a list for each sheet, of the letters that can be read there, from the top down.
export function readSheets(pdf) {
  const objects = objectsIn(pdf);
  const fonts = new Map();
  const fontAt = (id) => fonts.get(id) ?? fonts.set(id, readFont(objects, id)).get(id);

  const pagesUnder = (id) => {
    const kids = objects.get(id).head.match(/\/Kids \[(.*?)\]/s);
    return kids ? [...kids[1].matchAll(/(\d+) 0 R/g)].flatMap((kid) => pagesUnder(kid[1])) : [id];
  };

  const catalog = [...objects.values()].find(({ head }) => head.includes("/Type /Catalog"));
  return pagesUnder(reference(catalog.head, "Pages")).map((id) => {
    const { head } = objects.get(id);
    const content = objects.get(reference(head, "Contents")).stream();
    const { letters, fills } = marksIn(content, (name) => fontAt(reference(head, name)));
    letters.sort((a, b) => b.bottom - a.bottom);
    const overprinted = overprintedAmong(letters);
    return letters.filter((letter) => isClear(letter, fills) && !overprinted.has(letter));
  });
}

const reference = (head, name) => head.match(new RegExp(`/${name} \\[?(\\d+) 0 R`))[1];

function objectsIn(pdf) {
  const text = pdf.toString("latin1");
  const objects = new Map();
  const next = /(\d+) 0 obj\n(.*?)(endobj| stream\n)/gs;
  for (let found; (found = next.exec(text)); ) {
    const [, id, head, end] = found;
    const size = end === "endobj" ? 0 : Number(head.match(/\/Length (\d+)/)[1]);
    const bytes = pdf.subarray(next.lastIndex, (next.lastIndex += size));
    const stream = () => (head.includes("/FlateDecode") ? inflateSync(bytes) : bytes).toString("latin1");
    objects.set(id, { head, stream });
  }

  return objects;
}

const fromUtf16 = (hex) => Buffer.from(hex, "hex").swap16().toString("utf16le");

// Returns each glyph's text, and its width as a part of the font's size.
function readFont(objects, id) {
  const { head } = objects.get(id);
  const texts = new Map(), widths = new Map();
  const table = objects.get(reference(head, "ToUnicode")).stream().split("endcodespacerange")[1];
  for (const [, first, last = first, text] of table.matchAll(/^<(\w+)> (?:<(\w+)> )?<(\w+)>$/gm)) {
    for (let glyph = parseInt(first, 16), at = 0; glyph <= parseInt(last, 16); glyph++, at++) {
      texts.set(glyph, fromUtf16(text).replace(/.$/su, (c) => String.fromCodePoint(c.codePointAt(0) + at)));
    }
  }

  const metrics = objects.get(reference(head, "DescendantFonts")).head;
  const usualWidth = Number(metrics.match(/\/DW ([\d.]+)/)[1]);
  const listed = metrics.match(/\/W \[(.*)\]/)?.[1] ?? "";
  for (const [, first, list, last, width] of listed.matchAll(/(\d+) (?:\[(.*?)\]|(\d+) ([\d.]+))/g)) {
    const run = list ? list.split(" ") : Array(last - first + 1).fill(width);
    run.forEach((each, at) => widths.set(Number(first) + at, Number(each)));
  }

  return (glyph) => ({ text: texts.get(glyph) ?? "\ufffd", width: (widths.get(glyph) ?? usualWidth) / 1000 });
}

const apply = ([a, b, c, d, e, f], x, y) => [a * x + c * y + e, b * x + d * y + f];

const multiply = (inner, outer) => {
  const turn = [...outer.slice(0, 4), 0, 0];
  return [...apply(turn, inner[0], inner[1]), ...apply(turn, inner[2], inner[3]), ...apply(outer, inner[4], inner[5])];
};

// How far a tall letter reaches above its line, and a "g" below it, as parts of the font's size.
const ascent = 0.7, descent = 0.15;

// Follows a sheet's drawing commands. A curve is taken as the lines through its control points.
function marksIn(content, fontNamed) {
  const letters = [], fills = [], saved = [];
  let state = { matrix: [1, 0, 0, 1, 0, 0], clips: [] };
  let path = [], operands = [], font, size, line, run = 0;

  const pointsOf = (numbers) => numbers.flatMap((x, at) => (at % 2 ? [] : [apply(state.matrix, x, numbers[at + 1])]));

  function write(glyphs) {
    const matrix = multiply(line, state.matrix);
    let x = 0;
    for (const glyph of glyphs.match(/\w{4}/g)) {
      const { text, width } = font(parseInt(glyph, 16));
      const [left, bottom] = apply(matrix, x, -descent * size);
      const [right, top] = apply(matrix, (x += width * size), ascent * size);
      for (const char of text.replace(/\s/g, "").normalize("NFKC")) {
        letters.push({ char, left, right, top, bottom, run, place: letters.length, clips: state.clips, fillsBefore: fills.length });
      }
    }
  }

  for (const [word] of content.replace(/<<.*?>>/gs, " ").matchAll(/<\w*>|\S+/g)) {
    if (!/^[A-Za-z]/.test(word)) {
      operands.push(word);
      continue;
    }

    const numbers = operands.map(Number);
    const [x, y, width, height] = numbers;
    const shape = { path, isEvenOdd: word.endsWith("*") };
    switch (word) {
      case "q": saved.push(state); break;
      case "Q": state = saved.pop(); break;
      case "cm": state = { ...state, matrix: multiply(numbers, state.matrix) }; break;
      case "m": path.push(pointsOf(numbers)); break;
      case "l": case "c": case "v": case "y": path.at(-1).push(...pointsOf(numbers)); break;
      case "re": path.push(pointsOf([x, y, x + width, y, x + width, y + height, x, y + height])); break;
      case "W": case "W*": state = { ...state, clips: [...state.clips, shape] }; break;
      case "f": case "f*": case "B": case "B*": fills.push([shape, ...state.clips]); path = []; break;
      case "n": case "S": path = []; break;
      case "Tf": font = fontNamed(operands[0].slice(1)); size = numbers[1]; break;
      case "Tm": line = numbers; run++; break;
      case "Td": line = multiply([1, 0, 0, 1, x, y], line); break;
      case "Tj": write(operands[0]); break;
    }

    operands = [];
  }

  return { letters, fills };
}

function isInside([x, y], { path, isEvenOdd }) {
  let turns = 0;
  for (const points of path) {
    points.forEach(([x1, y1], at) => {
      const [x2, y2] = points[(at + 1) % points.length];
      if (y1 <= y !== y2 <= y && x < x1 + ((y - y1) * (x2 - x1)) / (y2 - y1)) turns += y1 < y2 ? 1 : -1;
    });
  }

  return isEvenOdd ? turns % 2 !== 0 : turns !== 0;
}

// Whether the letter's top and its foot are both on the paper, with nothing painted over them.
function isClear({ left, right, top, bottom, clips, fillsBefore }, fills) {
  return [top, bottom].every((y) => {
    const isWithin = (shapes) => shapes.every((shape) => isInside([(left + right) / 2, y], shape));
    return isWithin(clips) && !fills.slice(fillsBefore).some(isWithin);
  });
}

// Letters that are side by side may touch by this many points.
const slack = 1;

// The letters are in order from the top down.
function overprintedAmong(letters) {
  const found = new Set();
  letters.forEach((letter, at) => {
    for (let above = at - 1; above >= 0 && letter.top - letters[above].bottom > slack; above--) {
      const other = letters[above];
      const shared = Math.min(letter.right, other.right) - Math.max(letter.left, other.left);
      if (other.run !== letter.run && shared > slack) found.add(letter).add(other);
    }
  });
  return found;
}

#!/usr/bin/env node
// Half a note can say something false. With Save paper on, this measures every note in the browser's
// own type, against the sheets that print once they're trimmed on their dotted lines.
import assert from "node:assert/strict";
import { withPage } from "./support/browser.mjs";
import { below, oneOf } from "./support/dice.mjs";

// This runs in the page.
function readWrap(part) {
  const sheets = [...document.querySelectorAll(`.sheet[data-sheet^=${part}]`)];
  const all = (selector) => sheets.flatMap((sheet) => [...sheet.querySelectorAll(selector)]);
  function placeOf(element) {
    const { x, y, width, height } = element.getBBox(), matrix = element.transform.baseVal.consolidate()?.matrix;
    const [from, to] = [new DOMPoint(x, y), new DOMPoint(x + width, y + height)].map((it) => it.matrixTransform(matrix));
    return new DOMRect(from.x, from.y, to.x - from.x, to.y - from.y);
  }
  const shared = (a, b) =>
    Math.max(0, Math.min(a.right, b.right) - Math.max(a.left, b.left)) * Math.max(0, Math.min(a.bottom, b.bottom) - Math.max(a.top, b.top));
  const cells = all(".join").map(placeOf);
  const isWhole = (place) => cells.reduce((sum, cell) => sum + shared(cell, place), 0) > 0.999 * shared(place, place);

  // The note at a face's edge is three lines and an arrow.
  const pieces = (face) => face.querySelectorAll(".edge-note, [data-from=edge_note]").length;
  const words = all(".wrap text"), texts = (found) => [...new Set(found.map((it) => it.textContent))];
  return {
    count: sheets.length,
    cropped: texts(words.filter((it) => !isWhole(placeOf(it)))),
    croppedArrows: all(".pointer").filter((it) => !isWhole(placeOf(it))).length,
    partNotes: all("[data-face]").filter((face) => ![0, 4].includes(pieces(face))).length,
    bores: texts(words).flatMap((it) => it.match(/^Bore .*? (in|mm)/)?.[0] ?? []),
  };
}

const timbers = (...sizes) =>
  Object.fromEntries(["Post width", "Post thickness", "Beam depth", "Beam thickness"].map((field, i) => [field, `${sizes[i]}`]));
const nearSide = { "It enters the post's": "reference_side" };

// With no margins, every starting joint in these prints.
const margins = ["To tenon's end", "To its other edges", "To post's edges", "Between holes", "Beside the mortise"];
function drawJoint() {
  const fields = {
    Paper: oneOf("letter", "a4", "letter", "a4", "tabloid", "a3"),
    "The beam is on": oneOf("beam_on_left", "beam_on_right"),
    "It enters": oneOf("far_side", "reference_side"),
    ...timbers(...Array.from({ length: 4 }, () => 8 + below(25) / 4)),
    ...Object.fromEntries(margins.map((field) => [field, "0"])),
  };
  return [fields, oneOf("Tie beam", "Wall girt", "Through tenon", "Anchor beam")];
}

const joints = [
  [{ ...nearSide, ...timbers(7.25, 8, 10.5, 6.25) }, "Wall girt", "X84ZTT"],
  [timbers(10.25, 8.75, 8.75, 4.25), "Anchor beam", "TR2XWJ"],
  [timbers(11.75, 6, 11.75, 6), "Anchor beam", "8R6BM4"],
  [{ ...nearSide, ...timbers(10, 10, 10, 8) }, "Tie beam", "XWG2NT"],
  ...Array.from({ length: 12 }, drawJoint),
];

await withPage(async (page) => {
  const faults = [];
  for (const [fields, starter, code] of joints) {
    await page.startAfresh();
    await page.setMedia("print");
    await page.fillIn(fields);
    for (const label of [starter, "Save paper"]) await page.press(label);
    const found = await page.run(() => document.querySelector("#joint-code").textContent);
    if (code) assert.equal(found, code);

    const counts = {};
    for (const [units, symbol] of [["Inches", "in"], ["Millimeters", "mm"]]) {
      await page.press(units);
      const diameter = await page.run(() => document.querySelector("[aria-label='Peg diameter']").value);
      assert.ok(await page.run(() => document.querySelector(".sheet .wrap text").getBBox().width > 0));
      for (const part of ["post", "beam"]) {
        const wrap = await page.run(readWrap, part);
        const wanted = { count: (counts[part] ??= wrap.count), cropped: [], croppedArrows: 0, partNotes: 0, bores: [`Bore ${diameter} ${symbol}`] };
        for (const key of Object.keys(wanted).filter((it) => `${wrap[it]}` !== `${wanted[it]}`)) {
          faults.push(`${found}, ${part}, ${symbol}: ${key} is ${JSON.stringify(wrap[key])}`);
        }
      }
    }
  }
  assert.deepEqual(faults, []);
});

#!/usr/bin/env node
// A wrap's words give its depths and the size to bore, so nothing on a sheet may hide them.
import assert from "node:assert/strict";
import { withPage } from "./support/browser.mjs";
import { between, oneOf } from "./support/dice.mjs";

// This runs in the page. It finds the captions that have a solid shape painted over a letter.
function coveredWords() {
  const isSolid = ({ fill, fillOpacity }) => fill !== "none" && fillOpacity > 0.35;
  return [...document.querySelectorAll(".sheet .wrap text")].filter((text) => {
    const letters = Array.from({ length: text.getNumberOfChars() }, (_, at) => {
      const { x, y, width, height } = text.getExtentOfChar(at);
      return new DOMPoint(x + width / 2, y + height / 2).matrixTransform(text.getScreenCTM());
    });
    return [...text.closest(".sheet").querySelectorAll("rect, circle, path")]
      .filter((shape) => text.compareDocumentPosition(shape) & Node.DOCUMENT_POSITION_FOLLOWING)
      .filter((shape) => isSolid(getComputedStyle(shape)))
      .some((shape) => letters.some((it) => shape.isPointInFill(it.matrixTransform(shape.getScreenCTM().inverse()))));
  }).map((text) => `on ${text.closest(".sheet").dataset.sheet}, "${text.textContent}" is covered`);
}

// The fields for a sound joint with no margins, whose pegs can be anywhere along its tenon.
function drawJoint() {
  const [peg, length, height, drop] = [2 * between(6, 15), between(60, 260), between(80, 320), between(0, 40)];
  const [inset, thickness, housing, behind] = [between(10, 50), between(15, 50), between(0, 25), between(70, 240)];
  const entry = oneOf("far_side", "reference_side");
  const along = () => between(peg / 2 + 3, Math.min(length, behind) - peg / 2);
  const fromEdge = () => between(peg / 2, 40 - peg / 2);
  const sizes = {
    "Post width": behind + housing, "Post thickness": inset + thickness + between(10, 100),
    "Beam depth": drop + height + between(0, 20), "Beam thickness": inset + thickness + between(10, 100),
    "Tenon length": length, "Tenon height": height, "Down from top": drop,
    "Tenon thickness": thickness, "In from front": inset,
    "Floor from reference": entry === "far_side" ? behind : housing,
    "Housing height": drop + height, "Housing width": inset + thickness + between(0, 10),
    "Peg diameter": peg, "Peg 1 from shoulder": along(), "Peg 1 from top": drop + fromEdge(),
    "Peg 2 from shoulder": along(), "Peg 2 from top": drop + height - fromEdge(),
    "To tenon's end": 0, "To its other edges": 0, "To post's edges": 0, "Between holes": 0, "Beside the mortise": 0,
  };
  return {
    Paper: oneOf("letter", "a4"), "The beam is on": oneOf("beam_on_left", "beam_on_right"), "It enters": entry,
    ...Object.fromEntries(Object.entries(sizes).map(([field, size]) => [field, `${size} mm`])),
  };
}

const holesOnTheirSize = {
  "To tenon's end": "1/4", "To its other edges": "1/4", "Peg 1 from shoulder": "3 7/8", "Peg 1 from top": "2 1/2",
  "Peg 2 from shoulder": "2 3/8", "Peg 2 from top": "6 7/8",
};
const targetOnMortiseDepth = { "Beam depth": "12", "Housing height": "12", "Tenon height": "11", "In from front": "31 mm" };

await withPage(async (page) => {
  const faults = [];
  const joints = [holesOnTheirSize, targetOnMortiseDepth, ...Array.from({ length: 12 }, drawJoint)];
  for (const [index, fields] of joints.entries()) {
    await page.startAfresh();
    await page.setMedia("screen");
    assert.match(await page.fillIn(fields), /^Print \d+ sheets$/);
    await page.setMedia("print");
    assert.ok(await page.run(() => document.querySelector(".sheet .wrap text").getNumberOfChars() > 0));
    faults.push(...(await page.run(coveredWords)).map((fault) => `in joint ${index}, ${fault}`));
  }
  assert.deepEqual(faults, []);
});

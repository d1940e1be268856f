#!/usr/bin/env node
// In timbers of 3 1/2 inches and up, each depth has to be large enough to read, clear of other words,
// and either in its cut or pointing to it. This measures them in the browser's own type.
import assert from "node:assert/strict";
import { withPage } from "./support/browser.mjs";
import { below, between, oneOf } from "./support/dice.mjs";
import { box, overlap } from "./support/in_page.mjs";

// This runs in the page.
function badDepths() {
  const covers = (a, b) => a.left <= b.left + 1 && b.right <= a.right + 1 && a.top <= b.top + 1 && b.bottom <= a.bottom + 1;
  function tip(line) {
    const { x, y } = new DOMPoint(line.x2.baseVal.value, line.y2.baseVal.value).matrixTransform(line.getScreenCTM());
    return new DOMRect(x, y, 0, 0);
  }

  return [...new Set([...document.querySelectorAll(".sheet .depth")].flatMap((depth) => {
    const face = depth.closest("[data-face]");
    const cut = box(face.querySelector(depth.textContent.startsWith("Cut") ? ".pared rect" : ".mortised rect"));
    const others = [...depth.closest(".wrap").querySelectorAll("text")].filter((it) => it !== depth);
    const tips = [...face.querySelectorAll("[data-from=depth] line")].map(tip);
    const faults = {
      "too small": depth.getAttribute("font-size") < 2.5,
      "on other words": others.some((it) => overlap(box(it), box(depth))),
      "off its face": !covers(box(face.querySelector(".panel")), box(depth)),
      "adrift from its cut": ![box(depth), ...tips].some((it) => covers(cut, it)),
    };
    return Object.keys(faults).filter((it) => faults[it]).map((fault) => `"${depth.textContent}" is ${fault}`);
  }))];
}

// Lengths are in ticks.
const mm = 320;

function nearALimit(low, high) {
  const step = between(0, high - low) >> below(7);
  return oneOf(low + step, high - step);
}

// A sound joint with no margins, whose cuts can be as thin or as short as a peg allows.
function drawDesign() {
  const timber = () => ({ width: nearALimit(89 * mm, 200 * mm), thickness: nearALimit(89 * mm, 200 * mm) });
  const [post, beam, entry] = [timber(), timber(), oneOf("far_side", "reference_side")];
  const depth = nearALimit(0, post.width - 8 * mm);
  const [height, width] = [nearALimit(6 * mm, beam.width), nearALimit(4 * mm, Math.min(post.thickness - 1, beam.thickness))];
  const tenon = { length: nearALimit(8 * mm, 150 * mm), height: nearALimit(6 * mm, height), thickness: nearALimit(3 * mm, width - 1) };
  [tenon.drop, tenon.inset] = [nearALimit(0, height - tenon.height), nearALimit(1, width - tenon.thickness)];
  const joint = {
    entry, hand: oneOf("beam_on_left", "beam_on_right"), tenon, end_gap: 0,
    housing: { floor: entry === "far_side" ? post.width - depth : depth, height, width, runs_across: below(5) === 0 },
    pegs: [{ along: 4 * mm, down: tenon.drop + 3 * mm }], peg_diameter: 6 * mm, drawbore: mm,
  };
  return { post, beam, joint, margins: { tenon_end: 0, tenon_edge: 0, post_edge: 0, between_holes: 0, beside_mortise: 0 } };
}

await withPage(async (page) => {
  await page.setMedia("print");
  const faults = [];
  for (let index = 0; index < 40; index++) {
    await page.openSaved({ design: drawDesign(), units: oneOf("inches", "millimeters"), paper: "a3" });
    assert.ok(await page.run(() => document.querySelector(".sheet .depth").getBoundingClientRect().width > 0));
    faults.push(...(await page.run(badDepths)).map((fault) => `in joint ${index}, ${fault}`));
  }
  assert.deepEqual(faults, []);
});

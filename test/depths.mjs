#!/usr/bin/env node
// In timbers of 3 1/2 inches and up, each depth has to be large enough to read, clear of other words,
// and either in its cut or pointing to it. This measures them in the browser's own type.
import assert from "node:assert/strict";
import { withPage } from "./support/browser.mjs";

// This runs in the page.
function badDepths() {
  const box = (it) => it.getBoundingClientRect();
  const overlap = (a, b) => a.left < b.right && b.left < a.right && a.top < b.bottom && b.top < a.bottom;
  const covers = (a, b) => a.left <= b.left + 1 && b.right <= a.right + 1 && a.top <= b.top + 1 && b.bottom <= a.bottom + 1;
  function tip(line) {
    const { x, y } = new DOMPoint(line.x2.baseVal.value, line.y2.baseVal.value).matrixTransform(line.getScreenCTM());
    return new DOMRect(x, y, 0, 0);
  }

  return [...new Set([...document.querySelectorAll(".sheet .depth")].flatMap((depth) => {
    const face = depth.closest("[data-face]");
    const cut = box(face.querySelector(depth.textContent.startsWith("Cut") ? ".pared rect" : ".mortised rect"));
    const others = [...depth.closest(".wrap").querySelectorAll("text")].filter((it) => it !== depth);
    const tips = [...face.querySelectorAll("[data-from=depth] line")].map(tip);
    const faults = {
      "too small": depth.getAttribute("font-size") < 2.5,
      "on other words": others.some((it) => overlap(box(it), box(depth))),
      "off its face": !covers(box(face.querySelector(".panel")), box(depth)),
      "adrift from its cut": ![box(depth), ...tips].some((it) => covers(cut, it)),
    };
    return Object.keys(faults).filter((it) => faults[it]).map((fault) => `"${depth.textContent}" is ${fault}`);
  }))];
}

// The same joints are drawn on every run. Lengths are in ticks, and are often near a limit.
const mm = 320;
let seed = 1;
const below = (count) => (seed = (seed * 48271) % 2147483647) % count;
const oneOf = (...choices) => choices[below(choices.length)];
function between(low, high) {
  const step = below(high - low + 1) >> below(7);
  return oneOf(low + step, high - step);
}

// A sound joint with no margins, whose cuts can be as thin or as short as a peg allows.
function drawDesign() {
  const timber = () => ({ width: between(89 * mm, 200 * mm), thickness: between(89 * mm, 200 * mm) });
  const [post, beam, entry] = [timber(), timber(), oneOf("far_side", "reference_side")];
  const depth = between(0, post.width - 8 * mm);
  const [height, width] = [between(6 * mm, beam.width), between(4 * mm, Math.min(post.thickness - 1, beam.thickness))];
  const tenon = { length: between(8 * mm, 150 * mm), height: between(6 * mm, height), thickness: between(3 * mm, width - 1) };
  [tenon.drop, tenon.inset] = [between(0, height - tenon.height), between(1, width - tenon.thickness)];
  const joint = {
    entry, hand: oneOf("beam_on_left", "beam_on_right"), tenon, end_gap: 0,
    housing: { floor: entry === "far_side" ? post.width - depth : depth, height, width, runs_across: below(5) === 0 },
    pegs: [{ along: 4 * mm, down: tenon.drop + 3 * mm }], peg_diameter: 6 * mm, drawbore: mm,
  };
  return { post, beam, joint, margins: { tenon_end: 0, tenon_edge: 0, post_edge: 0, between_holes: 0, beside_mortise: 0 } };
}

await withPage(async (page) => {
  await page.send("Emulation.setEmulatedMedia", { media: "print" });
  const faults = [];
  for (let index = 0; index < 40; index++) {
    await page.openSaved({ design: drawDesign(), units: oneOf("inches", "millimeters"), paper: "a3" });
    assert.ok(await page.run(() => document.querySelector(".sheet .depth").getBoundingClientRect().width > 0));
    faults.push(...(await page.run(badDepths)).map((fault) => `in joint ${index}, ${fault}`));
  }
  assert.deepEqual(faults, []);
});

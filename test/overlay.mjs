#!/usr/bin/env node
// Each hole's figures on the overlay have to be whole, uncovered, and plainly that hole's: either by
// strips that are its alone, or in a line that has its number. This measures them in the browser.
import assert from "node:assert/strict";
import { withPage } from "./support/browser.mjs";
import { between, oneOf } from "./support/dice.mjs";
import { box, overlap } from "./support/in_page.mjs";

// This runs in the page. `wanted` has each peg's three figures.
function badFigures(wanted) {
  const view = document.querySelector("#front-view"), all = (selector) => [...view.querySelectorAll(selector)];
  const covers = (a, b) => a.left <= b.left && b.right <= a.right && a.top <= b.top && b.bottom <= a.bottom;
  const isOver = (shape, text) => text.compareDocumentPosition(shape) & Node.DOCUMENT_POSITION_FOLLOWING;
  const [bands, offsets] = [all(".band"), all(".offset")];

  return wanted.flatMap(([end, floor, offset], peg) => {
    const own = bands.slice(2 * peg, 2 * peg + 2), strips = own.flatMap((it) => [...it.querySelectorAll("rect")]);
    const others = all(".band rect").filter((it) => !strips.includes(it));
    const listed = all(".listed").find((it) => it.textContent.startsWith(`Peg ${peg + 1}:`));
    const figures = listed ? [listed] : [...own.map((it) => it.querySelector("text")), offsets.shift()];
    const words = listed ? [`Peg ${peg + 1}: ${end} to the tenon's end, ${floor} to the floor, ${offset}`] : [end, floor, offset];

    return figures.flatMap((text, i) => {
      const faults = {
        "not what's left": text.textContent !== words[i],
        "out of the view": !covers(box(view), box(text)),
        "on other words": all("text").some((it) => it !== text && (!listed || isOver(it, text)) && overlap(box(it), box(text))),
        "under a shape": all("rect, circle:not(.reach)").some((it) => isOver(it, text) && overlap(box(it), box(text))),
        "by another peg's strip": !listed && others.some((it) => [text, ...strips].some((mine) => overlap(box(it), box(mine)))),
      };
      return Object.keys(faults).filter((it) => faults[it]).map((fault) => `peg ${peg + 1}'s "${words[i]}" is ${fault}`);
    });
  });
}

// Lengths are in ticks.
const mm = 320;
const wholeMm = (low, high) => between(low, high) * mm;

// Pegs are often level or nearly so, and now and then outside the tenon.
function drawDesign() {
  const largest = oneOf(150, 250, 250, 600), timber = () => ({ width: wholeMm(100, largest), thickness: wholeMm(100, largest) });
  const [post, beam, entry, depth] = [timber(), timber(), oneOf("far_side", "reference_side"), oneOf(0, wholeMm(1, 30))];
  const drop = oneOf(0, wholeMm(0, 40));
  const tenon = { length: wholeMm(50, largest), drop, height: beam.width - drop, inset: 30 * mm, thickness: 30 * mm };
  const pegs = [];
  for (let count = oneOf(1, 2, 2, 2, 3, 3, 6); count > 0; count--) {
    const anywhere = () => wholeMm(drop / mm, beam.width / mm), last = pegs.at(-1)?.down ?? anywhere();
    const down = oneOf(anywhere(), anywhere(), anywhere(), anywhere(), last, last + wholeMm(1, 40), wholeMm(0, 700));
    pegs.push({ along: wholeMm(0, tenon.length / mm + 10), down });
  }
  const joint = {
    entry, hand: oneOf("beam_on_left", "beam_on_right"), tenon, end_gap: 0, pegs, peg_diameter: 2 * wholeMm(3, 15), drawbore: wholeMm(1, 3),
    housing: { floor: entry === "far_side" ? post.width - depth : depth, height: beam.width, width: beam.thickness, runs_across: false },
  };
  return { post, beam, joint, margins: { tenon_end: 50 * mm, tenon_edge: 0, post_edge: 25 * mm, between_holes: 0 } };
}

// Wood is rounded down to 1/64 inch, which is 127 ticks. A drawbore is rounded to the nearest.
function show(length, units) {
  const sign = length < 0 ? "−" : "";
  if (units === "millimeters") return sign + Math.abs(length / mm);
  const count = Math.abs(Math.floor(length / 127)), step = count & -count, part = count % 64 ? `${(count % 64) / step}/${64 / step}` : "";
  return sign + ([Math.floor(count / 64), part].filter(Boolean).join(" ") || "0");
}

await withPage(async (page) => {
  await page.setUpWindow();
  const faults = [];
  let [pegs, listed] = [0, 0];
  for (let index = 0; index < 60; index++) {
    const [design, units] = [drawDesign(), oneOf("inches", "millimeters")], { joint } = design;
    await page.openSaved({ design, units });
    const offset = `offset ${show(joint.drawbore + (units === "inches" ? 63 : 0), units)}`;
    const wanted = joint.pegs.map(({ along }) => [
      show(joint.tenon.length - (along - joint.drawbore) - joint.peg_diameter / 2, units),
      show(along - joint.peg_diameter / 2, units),
      joint.hand === "beam_on_right" ? `${offset} →` : `← ${offset}`,
    ]);
    faults.push(...(await page.run(badFigures, wanted)).map((fault) => `in joint ${index}, ${fault}`));
    pegs += wanted.length;
    listed += await page.run(() => document.querySelectorAll(".listed").length);
  }
  assert.deepEqual(faults, []);
  assert.ok(listed >= 20 && pegs - listed >= 20, `${listed} of ${pegs} pegs are listed, which doesn't test both ways`);
});

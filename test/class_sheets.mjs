#!/usr/bin/env node
// Compares whole sheets, mark for mark. A class's print has to be just what its ticked pairs would
// get if each were opened and printed alone, and no change to one pair may reach anything else.
import assert from "node:assert/strict";
import { withPage } from "./support/browser.mjs";

// These run in the page.
function readSheets() {
  const marks = (sheet) => [sheet, ...sheet.querySelectorAll("*")].map((it) =>
    [it.tagName, ...[...it.attributes].map(({ name, value }) => `${name}=${value}`).sort()].join(" "));
  return [...document.querySelectorAll(".sheet")].map((sheet) => ({
    name: sheet.ariaLabel.split(" · ")[1],
    cut: sheet.ariaLabel.split(" ")[0],
    drawing: [sheet.textContent, ...marks(sheet)].join("\n"),
  }));
}

const readDesign = () => JSON.parse(localStorage.getItem("bench")).design;

// Each pair's line, and the wraps that it doesn't want.
const pairs = {
  Hal: ["8; 8; 7 7/8; 5 3/4", []],
  Ann: ["8 1/4; 8; 8; 6", ["Tenon"]],
  Gus: ["7 1/2; 8; 8; 6", ["Mortise"]],
  Cy: ["7 3/8; 8; 8; 6", ["Mortise", "Tenon"]],
  Flo: ["12; 10; 11; 9", []],
};

// The second joint has no housing, so some pairs gain one of their own.
const joints = [
  { Paper: "letter" },
  { Paper: "a3", "Post width": "7 1/2", "Tenon height": "7 3/4", "Housing width": "7", "The beam is on": "beam_on_left" },
];

const changes = [
  ["Add a pair"], ["Remove Pair 1"], ["Hal's post width", "10"], ["Hal's beam thickness", "5"],
  ["Hal's Mortise"], ["Hal's Tenon"], ["Hal's name", "Zed"], ["Remove Zed"],
];

await withPage(async (page) => {
  for (const joint of joints) {
    await page.startAfresh();
    await page.fillIn(joint);
    await page.press(joint.Paper === "a3" ? "Millimeters" : "Inches");
    const design = await page.run(readDesign);
    await page.pasteClass(Object.entries(pairs).map(([name, [sizes]]) => `${name}; ${sizes.replaceAll(";", " in;")} in`));

    const alone = [];
    for (const [name, [, unwanted]] of Object.entries(pairs)) {
      for (const cut of unwanted) await page.press(`${name}'s ${cut}`);
      await page.press(`Open ${name}`);
      await page.press("Shape the joint");
      alone.push(...(await page.run(readSheets)).filter((it) => !unwanted.includes(it.cut)));
      await page.press("Undo");
      await page.press("The class");
    }
    assert.equal(new Set(alone.map((it) => `${it.name} ${it.cut}`)).size, 6);
    assert.deepEqual(await page.run(readSheets), alone);

    // Hal's thinner beam may be refused, which holds up the print until he's unticked.
    const others = (sheets) => sheets.filter((it) => ["Ann", "Gus", "Flo"].includes(it.name));
    const heldUp = [];
    for (const [label, text] of changes) {
      await (text ? page.enter(label, text) : page.press(label));
      assert.deepEqual(await page.run(readDesign), design);
      const sheets = await page.run(readSheets);
      if (sheets.length === 0) heldUp.push(label);
      else assert.deepEqual(others(sheets), others(alone));
    }
    assert.deepEqual(heldUp, joint === joints[0] ? ["Hal's beam thickness", "Hal's Mortise"] : []);
  }
});

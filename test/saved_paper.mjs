#!/usr/bin/env node
// Compares a print that saves paper with the whole one, by what's drawn on their sheets. It uses
// none of the page's own notion of a spare sheet.
import assert from "node:assert/strict";
import { withPage } from "./support/browser.mjs";
import { overlap } from "./support/in_page.mjs";
import { expectTrueSheets, papers, printPages } from "./support/pdf.mjs";

// This runs in the page.
function readSheets() {
  const boxOf = ({ x, y, width, height }) => {
    const [left, top] = [x.baseVal.value, y.baseVal.value];
    return { left, top, right: left + width.baseVal.value, bottom: top + height.baseVal.value };
  };
  const describe = (it) => [it.tagName, ...[...it.attributes].map(({ name, value }) => `${name}=${value}`).sort()].join(" ");
  const isNote = (it) => it.closest(".wrap text:not(.depth), [data-from=edge_note]");

  return [...document.querySelectorAll(".sheet")].map((sheet) => {
    const all = (selector) => [...sheet.querySelectorAll(selector)], cell = boxOf(sheet.querySelector(".join"));
    const marks = (selector) => all(selector).filter((it) => !isNote(it));
    const isHatched = all(".waste rect").map(boxOf).some((it) =>
      it.left < cell.right - 0.001 && it.right > cell.left + 0.001 && it.top < cell.bottom - 0.001 && it.bottom > cell.top + 0.001);
    const isBored = all(".hole circle").some(({ cx, cy, r }) => {
      const [x, y] = [cx.baseVal.value, cy.baseVal.value];
      return Math.hypot(Math.max(0, cell.left - x, x - cell.right), Math.max(0, cell.top - y, y - cell.bottom)) < r.baseVal.value;
    });
    return {
      name: sheet.dataset.sheet,
      count: sheet.querySelector(".heading").textContent.match(/\((.*)\)/)[1],
      isSpare: !isHatched && !isBored,
      hasFold: cell.left <= 0 && 0 <= cell.right,
      hasDatum: cell.top <= 0 && 0 <= cell.bottom,
      targets: all(".target").map((it) => it.getAttribute("transform")),
      drawing: [...marks("*").map(describe), ...marks("text:not(.heading)").map((it) => it.textContent)].join("\n"),
      cell,
      notes: all("*").filter(isNote).map((it) => ({
        drawing: `${describe(it)} ${it.textContent}`,
        face: it.closest("[data-face]") && boxOf(it.closest("[data-face]").querySelector(".panel")),
      })),
    };
  });
}

// A sheet can be taped to another that has two of its targets.
function tapeTogether([first, ...rest]) {
  const taped = new Set([first]);
  for (const sheet of taped) {
    for (const other of rest) if (other.targets.filter((it) => sheet.targets.includes(it)).length >= 2) taped.add(other);
  }
  return taped;
}

const sizes = (post, beam) => ({ "Post width": post, "Post thickness": post, "Beam depth": beam, "Beam thickness": beam });
const nearSide = { "It enters the post's": "reference_side" };
const largest = { ...sizes("24", "24"), "Floor from reference": "23 1/2", "Housing height": "24", "Tenon height": "24", "Tenon length": "36" };

// Each has its count of sheets with the tick off, and then on.
const joints = [
  [{ Paper: "letter", ...nearSide, ...sizes("10", "10"), "Housing height": "9 1/2" }, 16, 10],
  [{ Paper: "tabloid", ...nearSide }, 5, 4],
  [{ Paper: "a3", ...sizes("20", "16"), "Floor from reference": "19 1/2", "Housing height": "16", "The beam is on": "beam_on_left" }, 17, 11],
  [{ Paper: "a4", ...largest }, 115, 70],
];

await withPage(async (page) => {
  for (const [fields, wholeCount, savedCount] of joints) {
    await page.startAfresh();
    assert.equal(await page.fillIn(fields), `Print ${wholeCount} sheets`);
    const whole = await page.run(readSheets);
    assert.equal(await page.press("Save paper"), `Print ${savedCount} sheets`);
    const printed = await page.run(readSheets);
    expectTrueSheets(await printPages(page), savedCount, papers[fields.Paper]);

    const uncounted = (sheets) => sheets.map(({ count, notes, ...sheet }) => sheet);
    const wanted = whole.filter((sheet) => !sheet.isSpare || printed.some((it) => it.name === sheet.name));
    assert.deepEqual(uncounted(printed), uncounted(wanted));

    // The notes are as they were too, but that a face which has lost paper may lose some.
    for (const [i, { name, notes }] of wanted.entries()) {
      const gaps = whole.filter((it) => it.name.split("-")[0] === name.split("-")[0] && !wanted.includes(it));
      const mayGo = ({ face }) => gaps.some(({ cell }) => !face || overlap(cell, face));
      const isDrawn = (note) => printed[i].notes.some((it) => it.drawing === note.drawing);
      assert.deepEqual(notes.filter((it) => !isDrawn(it) && !mayGo(it)), []);
      assert.deepEqual(printed[i].notes.filter((it) => !notes.some((note) => note.drawing === it.drawing)), []);
    }
    for (const part of ["post", "beam"]) {
      const wrap = printed.filter((it) => it.name.startsWith(part));
      assert.deepEqual(wrap.map((it) => it.count), wrap.map((_, i) => `${i + 1} of ${wrap.length}`));
      assert.equal(tapeTogether(wrap).size, wrap.length);
      assert.ok(wrap.some((it) => it.hasFold) && wrap.some((it) => it.hasDatum));
    }

    const shoulder = (sheets) => sheets.filter((it) => it.name.startsWith("beam") && it.hasDatum).map((it) => it.name);
    assert.deepEqual(shoulder(printed), shoulder(whole));

    await page.press("Save paper");
    assert.deepEqual(await page.run(readSheets), whole);
  }

  await page.startAfresh();
  await page.fillIn({ Paper: "tabloid", ...nearSide });
  await page.press("Save paper");
  assert.equal(await page.pasteClass(["Ann; 8 1/4; 8; 8; 6", "Ben; 7 3/4; 7 3/4; 7 5/8; 5 3/4"]), "Print 8 sheets");
  expectTrueSheets((await printPages(page)).slice(1), 8, papers.tabloid);
});

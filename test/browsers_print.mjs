#!/usr/bin/env node
// The browser's own Print command takes the page as it is, in the middle of a drag or an entry too.
// This counts the pages that it gives, and reads what's on them.
import assert from "node:assert/strict";
import { withPage } from "./support/browser.mjs";
import { box, control, pause } from "./support/in_page.mjs";
import { printPages } from "./support/pdf.mjs";

// This runs in the page. Once it's printed, `onPaper` has the sheets' codes, or else the words that
// take their place.
function watchPrinter() {
  window.onbeforeprint = () => {
    const shown = document.querySelectorAll(".sheet:not([hidden] *) .code, .printout > p");
    window.onPaper = [...new Set([...shown].map((it) => it.textContent))];
  };
}

await withPage(async (page) => {
  await page.setUpWindow();

  async function expectPrint(count, words) {
    await page.run(watchPrinter);
    await page.run(() => pause());
    assert.equal((await printPages(page)).length, count);
    assert.deepEqual(await page.run(() => window.onPaper), [words]);
  }

  async function typeOver(label, text) {
    await page.run((label) => control(label).select(), label);
    await page.send("Input.insertText", { text });
  }

  const { x, y, width, height } = await page.run(() => box(control("Peg 1")).toJSON());
  const mouse = (type, right) =>
    page.send("Input.dispatchMouseEvent", { type, x: x + width / 2 + right, y: y + height / 2, button: "left", clickCount: 1 });
  await mouse("mousePressed", 0);
  await mouse("mouseMoved", -20);
  await expectPrint(1, "Let go of the drawing, and print again.");
  assert.notEqual(await page.run(() => control("Peg 1 from shoulder").value), "1 1/2");
  await page.send("Input.dispatchKeyEvent", { type: "keyDown", key: "Escape", windowsVirtualKeyCode: 27 });
  await expectPrint(10, "Code 5823ZV");
  await mouse("mouseReleased", -20);
  await expectPrint(10, "Code 5823ZV");
  assert.ok(await page.run(() => control("Undo").disabled));

  await typeOver("Beam depth", "7");
  await expectPrint(1, "Press Enter to finish the size that you're typing, and print again.");

  await page.startAfresh();
  await page.pasteClass(["Ann; 8 1/4; 8; 8; 6"]);
  await expectPrint(11, "Code ZC4SD8");
  await page.pasteClass(["Ben; 8; 8; 8; 6"]);
  await typeOver("Ben's name", "ann");
  await expectPrint(1, "Press Enter to finish the name that you're typing, and print again.");

  await page.startAfresh();
  await page.fillIn({ "Post width": "11 3/4", "Post thickness": "6", "Beam depth": "11 3/4", "Beam thickness": "6" });
  for (const label of ["Anchor beam", "Save paper"]) await page.press(label);
  await expectPrint(22, "Code 8R6BM4");
});

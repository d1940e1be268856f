#!/usr/bin/env node
// sheet_drawing.tests measures where each mark is, but would still find one that's cropped, painted
// over or left without a color. So this takes a picture of each sheet, and looks for the ink.
import assert from "node:assert/strict";
import { withPage } from "./support/browser.mjs";

// How many millimeters of each kind of mark may be blank, out of all that are on a sheet.
const none = () => 0;
const mostBlank = {
  ".hole line": none,
  ".hole circle": none,
  ".waste rect": none,
  ".outline:not(.unseen)": none,
  ".datum": none,
  ".target path": none,
  ".reference-edge": none,
  ".waste path": (length) => length / 2, // Captions cover some hatching, and the mortise covers the housing's.
};

// This runs in the page. It follows the marks a millimeter at a time, as far as the dotted line.
async function followMarks(index, kinds, png) {
  const bytes = Uint8Array.from(atob(png), (it) => it.charCodeAt(0));
  const picture = await createImageBitmap(new Blob([bytes]));
  const canvas = new OffscreenCanvas(picture.width, picture.height).getContext("2d", { willReadFrequently: true });
  canvas.drawImage(picture, 0, 0);

  // Every ink has a channel that's darker than this, and none of the washes does.
  function isBlank({ x, y }) {
    const { data } = canvas.getImageData(x * devicePixelRatio - 2, y * devicePixelRatio - 2, 5, 5);
    if (data[3] === 0) throw new Error("a mark is off the picture");
    return data.every((channel) => channel >= 160);
  }

  const sheet = document.querySelectorAll(".sheet")[index];
  const [join, fold, caption] =
    [".join", ".reference-edge", ".wrap > text"].map((it) => sheet.querySelector(it).getBoundingClientRect());
  const isIn = (box, { x, y }) => x > box.left - 1 && x < box.right + 1 && y > box.top - 1 && y < box.bottom + 1;

  // The fold's caption is meant to be written across the fold.
  const shouldShow = (point) => isIn(join, point) && !(isIn(fold, point) && isIn(caption, point));
  return kinds.map((kind) => {
    const points = [...sheet.querySelectorAll(kind)].flatMap((mark) => {
      const toScreen = mark.getScreenCTM(), length = mark.getTotalLength();
      const along = Array.from({ length }, (_, at) => mark.getPointAtLength(at).matrixTransform(toScreen));
      return mark.closest(".target") ? along : along.filter(shouldShow);
    });
    return { name: sheet.dataset.sheet, kind, length: points.length, blank: points.filter(isBlank).length };
  });
}

await withPage(async (page) => {
  await page.setUpWindow({ width: 1100, height: 1600, scale: 3 });

  async function expectInk(fields, count) {
    await page.setMedia("screen");
    assert.equal(await page.fillIn(fields), `Print ${count} sheets`);
    await page.setMedia("print");

    const kinds = Object.keys(mostBlank), unseen = new Set(kinds);
    for (let index = 0; index < count; index++) {
      await page.run((at) => document.querySelectorAll(".sheet")[at].scrollIntoView(), index);
      const { data } = await page.send("Page.captureScreenshot", { optimizeForSpeed: true });
      for (const { name, kind, length, blank } of await page.run(followMarks, index, kinds, data)) {
        assert.ok(blank <= mostBlank[kind](length), `on ${name}, ${blank} of ${length} mm of ${kind} is blank`);
        if (length > 0) unseen.delete(kind);
      }
    }
    assert.deepEqual([...unseen], []);
  }

  await expectInk({ Paper: "letter" }, 10);

  // Each of these wraps takes two rows of turned sheets.
  await expectInk({
    Paper: "a3", "Post width": "13", "Beam depth": "16", "Floor from reference": "12", "Housing height": "15 1/2",
    "Tenon height": "15", "Tenon length": "14", "Peg 2 from shoulder": "10", "Peg 2 from top": "13",
  }, 12);
});

#!/usr/bin/env node
// Page tests can't split a printout into sheets. So this has Chromium print the built site to PDF,
// and measures the paper and the check rulers on every page.
import assert from "node:assert/strict";
import { withPage } from "./support/browser.mjs";
import { expectTrueSheets, papers, printPages } from "./support/pdf.mjs";

await withPage(async (page) => {
  async function print(fields) {
    const button = await page.fillIn(fields);
    return { button, pages: await printPages(page) };
  }

  async function expectSheets(fields, count) {
    const { button, pages } = await print(fields);
    assert.equal(button, `Print ${count} sheets`);
    expectTrueSheets(pages, count, papers[fields.Paper]);
  }

  await expectSheets({ Paper: "letter" }, 10);
  await expectSheets({ Paper: "a4" }, 10);
  await expectSheets({ Paper: "a3" }, 5);
  await expectSheets({ Paper: "tabloid" }, 5);

  const largest = { "Post width": "24", "Post thickness": "24", "Beam depth": "24", "Beam thickness": "24" };
  await expectSheets({ Paper: "a4", ...largest, "Housing height": "24", "Tenon length": "36" }, 135);

  const refused = await print({ "Peg 1 from top": "1" });
  assert.equal(refused.button, "Can't print yet");
  assert.deepEqual(refused.pages.map((it) => it.lines), [[]]);
});

#!/usr/bin/env node
// Prints a class to PDF. The handout list has pages of its own, and if it were any wider than the
// paper, the browser would shrink every sheet after it.
import assert from "node:assert/strict";
import { withPage } from "./support/browser.mjs";
import { expectTrueSheets, isNear, papers, printPages } from "./support/pdf.mjs";

const classOf = (length, name, sizes) => Array.from({ length }, (_, i) => `${name}${i + 10}; ${sizes}`);
const ann = "Ann; 8 1/4; 8; 8; 6";

await withPage(async (page) => {
  async function paste(paper, lines) {
    await page.startAfresh();
    await page.fillIn({ Paper: paper });
    return page.pasteClass(lines);
  }

  async function expectClass(paper, lines, listPages, count) {
    assert.equal(await paste(paper, lines), `Print ${count} sheets`);
    const pages = await printPages(page);
    for (const { size, lines } of pages.slice(0, listPages)) {
      assert.ok(isNear(size, papers[paper], 0.5), `the list's paper is ${size}, and not ${paper}`);
      assert.ok(!lines.some((line) => isNear(line, [152.4, 0], 0.05)), "a sheet is on the list's page");
    }
    expectTrueSheets(pages.slice(listPages), count, papers[paper]);
  }

  const expectOnlyWords = async () => assert.deepEqual((await printPages(page)).map((it) => it.lines), [[]]);

  await expectClass("letter", classOf(24, "Student ", "8 1/4; 8; 8; 6"), 1, 240);
  await expectClass("a3", [ann], 1, 5);
  await expectClass("tabloid", [ann], 1, 5);

  // The widest names, each with a caution, run on to a second page.
  await expectClass("a4", classOf(14, "W".repeat(30), "9 1/64; 7 63/64; 7 63/64; 6"), 2, 154);

  assert.equal(await paste("letter", [ann, "Cy; 7 3/8; 8; 8; 6"]), "Can't print yet");
  await expectOnlyWords();

  // The sheets are still in the page while she types, but mustn't reach the paper.
  await paste("letter", [ann]);
  await page.run(() => document.querySelector(".pair-size input").select());
  await page.send("Input.insertText", { text: "9" });
  await expectOnlyWords();
});

#!/usr/bin/env node
// It's proved that the print dialog opens only for a sound joint, but a page that never opened it
// would pass that proof. Page tests can't see the dialog, so this counts the requests for it.
import assert from "node:assert/strict";
import { withPage } from "./support/browser.mjs";
import { pause } from "./support/in_page.mjs";

// This runs in the page. It returns how many sheets were ready each time that the dialog opened.
async function askToPrint(way) {
  const opened = [], button = document.querySelector("#print button");
  window.print = () => opened.push(document.querySelectorAll(".sheet").length);
  if (way === "button") button.click();
  else document.querySelector("input").dispatchEvent(new KeyboardEvent("keydown", {
    key: "p", code: "KeyP", bubbles: true, cancelable: true,
    [navigator.platform.startsWith("Mac") ? "metaKey" : "ctrlKey"]: true,
  }));

  const isAnswered = () => opened.length > 0 || document.querySelector(".toast");
  for (let tries = 0; tries < 200 && !isAnswered(); tries++) await pause();
  return opened;
}

await withPage(async (page) => {
  assert.deepEqual(await page.run(askToPrint, "button"), [10]);
  await page.fillIn({ Paper: "a3" });
  assert.deepEqual(await page.run(askToPrint, "keys"), [5]);

  await page.fillIn({ "Peg 1 from top": "1" });
  assert.deepEqual(await page.run(askToPrint, "keys"), []);
  assert.match(await page.run(() => document.querySelector(".toast").textContent), /Nothing was printed/);

  // The sidebar's own post is refused here, which doesn't matter to the class.
  await page.startAfresh();
  await page.fillIn({ "Post thickness": "3 1/2" });
  await page.pasteClass(["Ann; 8 1/4; 8; 8; 6", "Ben; 7 3/4; 7 3/4; 7 5/8; 5 3/4"]);
  for (const way of ["button", "keys"]) assert.deepEqual(await page.run(askToPrint, way), [19]);

  for (const lines of [[], ["Ann; 8 1/4; 8; 8; 6", "Cy; 7 3/8; 8; 8; 6"]]) {
    await page.startAfresh();
    await page.pasteClass(lines);
    assert.deepEqual(await page.run(askToPrint, "keys"), []);
  }
});

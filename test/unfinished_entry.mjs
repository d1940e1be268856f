#!/usr/bin/env node
// She types a size, and prints without pressing Enter. A page test can't show what comes out, since
// its print styles end the entry, and a real Print command doesn't.
import assert from "node:assert/strict";
import { setTimeout as sleep } from "node:timers/promises";
import { withPage } from "./support/browser.mjs";
import { control, pause } from "./support/in_page.mjs";

// This runs in the page. Each time that it's printed, this notes the sizes on the first sheet that
// isn't hidden.
function watchPrinter() {
  window.print = window.onbeforeprint = () => {
    window.onPaper = document.querySelector(".sheet:not([hidden] *) .sizes")?.textContent.split(" · ")[0] ?? "nothing";
  };
  for (const group of document.querySelectorAll("details")) group.open = true;
}

// So does this, which waits for the page to print or to refuse.
async function whatCameOut() {
  const isRefused = () => document.querySelector(".workbench").textContent.includes("Nothing was printed");
  for (let tries = 0; tries < 200; tries++) {
    if (window.onPaper || isRefused()) return window.onPaper ?? "nothing";
    await pause();
  }
  return "no answer";
}

await withPage(async (page) => {
  await page.setUpWindow();

  async function pressButton(milliseconds) {
    const box = await page.run(() => document.querySelector("#print button").getBoundingClientRect().toJSON());
    const mouse = { x: box.x + 20, y: box.y + 10, button: "left", clickCount: 1 };
    await page.send("Input.dispatchMouseEvent", { type: "mousePressed", ...mouse });
    await sleep(milliseconds);
    await page.send("Input.dispatchMouseEvent", { type: "mouseReleased", ...mouse });
  }

  const pressKey = (key) => page.send("Input.dispatchKeyEvent", { type: "keyDown", ...key });

  // Each way to print, and whether it ends the entry first.
  const ways = [
    ["the button", true, () => pressButton(50)],
    ["a slow press", true, () => pressButton(1300)],
    ["Ctrl+P", true, () => pressKey({ key: "p", code: "KeyP", modifiers: process.platform === "darwin" ? 4 : 2 })],
    ["the browser's command", false, () => page.send("Page.printToPDF")],
  ];

  // The field, what's typed in it, and what should come out once the entry has ended.
  const entries = [
    ["Post width", "9", "Post 9 × 7 7/8 in"],
    ["Post width", "8.125", "Post 8 1/8 × 7 7/8 in"],
    ["Post width", "81/4", "nothing"],
    ["Beam depth", "200", "nothing"],
    ["To tenon's end", "3", "nothing"],
  ];

  // The same on the class's tab, where the sidebar's timbers don't count.
  const classEntries = [
    ["Ann's post width", "9", "Post 9 × 8 in"],
    ["Ann's post width", "81/4", "nothing"],
    ["Ben's post width", "7", "nothing"],
    ["Ben's name", "ann", "nothing"],
    ["Post thickness", "3 1/2", "Post 8 1/4 × 8 in"],
  ];

  const wrong = [];
  for (const [way, endsEntry, print] of ways) {
    for (const entry of [...entries, ...classEntries]) {
      const [field, text, wanted] = entry;
      await page.startAfresh();
      if (classEntries.includes(entry)) await page.pasteClass(["Ann; 8 1/4; 8; 8; 6", "Ben; 8; 8; 8; 6"]);
      await page.run(watchPrinter);
      await page.run((label) => control(label).select(), field);
      await page.send("Input.insertText", { text });
      await page.run(() => new Promise(requestAnimationFrame));
      await print();
      const found = await page.run(whatCameOut);
      if (found !== (endsEntry ? wanted : "nothing")) wrong.push(`${field} ${text}, by ${way}: ${found}`);
    }
  }
  assert.deepEqual(wrong, []);
});

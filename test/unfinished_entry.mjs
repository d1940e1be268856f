#!/usr/bin/env node
// She types a size, and prints without pressing Enter. A page test can't show what comes out, since
// its print styles end the entry, and a real Print command doesn't.
import assert from "node:assert/strict";
import { setTimeout as pause } from "node:timers/promises";
import { withPage } from "./support/browser.mjs";

// This runs in the page. Each time that it's printed, this notes the sizes on the first sheet.
function watchPrinter() {
  window.print = window.onbeforeprint = () => {
    window.onPaper = document.querySelector(".sheet .sizes")?.textContent.split(" · ")[0] ?? "nothing";
  };
  for (const group of document.querySelectorAll("details")) group.open = true;
}

// So does this, which waits for the page to print or to refuse.
async function whatCameOut() {
  const isRefused = () => document.querySelector(".workbench").textContent.includes("Nothing was printed");
  for (let tries = 0; tries < 200; tries++) {
    if (window.onPaper || isRefused()) return window.onPaper ?? "nothing";
    await new Promise((done) => setTimeout(done, 50));
  }
  return "no answer";
}

await withPage(async (page) => {
  await page.send("Emulation.setDeviceMetricsOverride", { width: 1400, height: 900, deviceScaleFactor: 1, mobile: false });
  await page.send("Emulation.setFocusEmulationEnabled", { enabled: true });

  async function pressButton(milliseconds) {
    const box = await page.run(() => document.querySelector("#print button").getBoundingClientRect().toJSON());
    const mouse = { x: box.x + 20, y: box.y + 10, button: "left", clickCount: 1 };
    await page.send("Input.dispatchMouseEvent", { type: "mousePressed", ...mouse });
    await pause(milliseconds);
    await page.send("Input.dispatchMouseEvent", { type: "mouseReleased", ...mouse });
  }

  const ways = {
    "the browser's command": () => page.send("Page.printToPDF"),
    "a slow press": () => pressButton(1300),
  };

  // The field, what's typed in it, and what should come out.
  const entries = [
    ["Post width", "81/4", "nothing"],
  ];

  const wrong = [];
  for (const [way, print] of Object.entries(ways)) {
    for (const [field, text, wanted] of entries) {
      await page.startAfresh();
      await page.run(watchPrinter);
      await page.run((label) => document.querySelector(`[aria-label="${label}"]`).select(), field);
      await page.send("Input.insertText", { text });
      await pause(100);
      await print();
      const found = await page.run(whatCameOut);
      if (found !== wanted) wrong.push(`${field} ${text}, by ${way}: ${found}`);
    }
  }
  assert.deepEqual(wrong, []);
});

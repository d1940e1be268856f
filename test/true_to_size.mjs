#!/usr/bin/env node
// Page tests can't split a printout into sheets. So this has Chromium print the built site to PDF,
// and measures the paper and the check rulers on every page.
import assert from "node:assert/strict";
import { spawn } from "node:child_process";
import { once } from "node:events";
import { mkdtempSync, readFile, rmSync } from "node:fs";
import { createServer } from "node:http";
import { tmpdir } from "node:os";
import { join } from "node:path";
import { inflateSync } from "node:zlib";

const mmPerPoint = 25.4 / 72;

const server = createServer((request, response) => {
  const path = request.url === "/" ? "index.html" : request.url.split("?")[0];
  readFile(join(process.env.SITE, path), (error, body) => {
    const type = path.endsWith(".html") ? "text/html" : "text/javascript";
    response.writeHead(error ? 404 : 200, { "content-type": type }).end(body);
  });
}).listen(0, "127.0.0.1");
await once(server, "listening");

const profile = mkdtempSync(join(tmpdir(), "wraps-"));
const flags = ["--headless", "--remote-debugging-pipe", `--user-data-dir=${profile}`];
if (process.getuid() === 0) flags.push("--no-sandbox"); // Chromium's sandbox doesn't run as root.
const browser = spawn(process.env.CHROME_PATH || "chromium", flags, {
  stdio: ["ignore", "ignore", "ignore", "pipe", "pipe"],
  timeout: 180_000,
});
const exited = once(browser, "exit").then(() => server.close());

// Chromium's protocol is JSON messages, each ended by a zero byte.
const waiting = [];
let unread = "";
browser.stdio[4].on("data", (chunk) => {
  const messages = (unread + chunk).split("\0");
  unread = messages.pop();
  for (const message of messages.map((text) => JSON.parse(text))) waiting[message.id]?.(message);
});

async function send(method, params, sessionId) {
  const reply = await new Promise((resolve) => {
    const id = waiting.push(resolve) - 1;
    browser.stdio[3].write(JSON.stringify({ id, method, params, sessionId }) + "\0");
  });
  assert.ok(reply.result && !reply.result.exceptionDetails, JSON.stringify(reply));
  return reply.result;
}

// This runs in the page. It fills in the fields that have these labels.
async function fillIn(fields) {
  const pause = () => new Promise((resolve) => setTimeout(resolve, 50));
  [...document.querySelectorAll("[role=tab]")].at(-1).click();
  for (const [name, value] of Object.entries(fields)) {
    await pause();
    const label = [...document.querySelectorAll("label")].find((it) => it.textContent.startsWith(name));
    label.control.value = value;
    label.control.dispatchEvent(new Event("change", { bubbles: true }));
  }
  await pause();
  return document.querySelector("#print").textContent;
}

// Each page's size, and the lengths of its straight lines, in millimeters.
function readPages(pdf) {
  return [...pdf.matchAll(/\/MediaBox \[0 0 (\S+) (\S+)\].*?\/Contents (\d+) 0 R/gs)].map(([, width, height, id]) => {
    const start = pdf.indexOf("stream\n", pdf.indexOf(`\n${id} 0 obj`)) + "stream\n".length;
    const contents = inflateSync(Buffer.from(pdf.slice(start, pdf.indexOf("\nendstream", start)), "latin1"));
    return { size: [width * mmPerPoint, height * mmPerPoint], lines: readLines(contents.toString("latin1")) };
  });
}

function readLines(contents) {
  const lines = [], saved = [];
  let matrix = [1, 0, 0, 1], pen = [0, 0];
  const apply = (x, y) => [x * matrix[0] + y * matrix[2], x * matrix[1] + y * matrix[3]];
  for (const row of contents.split("\n")) {
    const words = row.split(" "), operator = words.pop(), [a, b, c, d] = words.map(Number);
    if (operator === "q") saved.push(matrix);
    if (operator === "Q") matrix = saved.pop();
    if (operator === "cm") matrix = [...apply(a, b), ...apply(c, d)];
    if (operator === "l") lines.push(apply(a - pen[0], b - pen[1]).map((it) => Math.abs(it) * mmPerPoint));
    if (operator === "l" || operator === "m") pen = [a, b];
  }
  return lines;
}

const isNear = (found, wanted, error) => found.every((it, i) => Math.abs(it - wanted[i]) <= error);

try {
  const { targetId } = await send("Target.createTarget", { url: "about:blank" });
  const { sessionId } = await send("Target.attachToTarget", { targetId, flatten: true });
  const run = async (expression) =>
    (await send("Runtime.evaluate", { expression, awaitPromise: true }, sessionId)).result.value;
  await send("Page.navigate", { url: `http://127.0.0.1:${server.address().port}/` }, sessionId);
  while (!(await run(`!!document.querySelector("#print")`)));

  async function print(fields) {
    const button = await run(`(${fillIn})(${JSON.stringify(fields)})`);
    const { data } = await send("Page.printToPDF", { preferCSSPageSize: true }, sessionId);
    return { button, pages: readPages(Buffer.from(data, "base64").toString("latin1")) };
  }

  async function expectSheets(fields, count, paper) {
    const { button, pages } = await print(fields);
    assert.equal(button, `Print ${count} sheets`);
    assert.equal(pages.length, count);
    for (const { size, lines } of pages) {
      assert.ok(isNear(size, paper, 0.5), `the paper is ${size}, and not ${paper}`);
      assert.ok(lines.some((line) => isNear(line, [152.4, 0], 0.05)), "no true ruler across");
      assert.ok(lines.some((line) => isNear(line, [0, 152.4], 0.05)), "no true ruler down");

      // This is an alignment mark, which is in the drawing's own window.
      assert.ok(lines.some((line) => isNear(line, [9, 0], 0.003)), "the drawing is scaled");
    }
  }

  await expectSheets({ Paper: "letter" }, 10, [215.9, 279.4]);
  await expectSheets({ Paper: "a4" }, 10, [210, 297]);
  await expectSheets({ Paper: "a3" }, 5, [297, 420]);
  await expectSheets({ Paper: "tabloid" }, 5, [279.4, 431.8]);

  const largest = { "Post width": "24", "Post thickness": "24", "Beam depth": "24", "Beam thickness": "24" };
  await expectSheets({ Paper: "a4", ...largest, "Housing height": "24", "Tenon length": "36" }, 135, [210, 297]);

  const refused = await print({ "Peg 1 from top": "1" });
  assert.equal(refused.button, "Can't print yet");
  assert.deepEqual(refused.pages.map((page) => page.lines), [[]]);
} finally {
  send("Browser.close");
  await exited;
  rmSync(profile, { recursive: true, force: true, maxRetries: 10 });
}

// Serves the built site, and opens it in Chromium for a script.
import assert from "node:assert/strict";
import { spawn } from "node:child_process";
import { once } from "node:events";
import { mkdtempSync, readFile, rmSync } from "node:fs";
import { createServer } from "node:http";
import { tmpdir } from "node:os";
import { join } from "node:path";
import * as inPage from "./in_page.mjs";
import { control, pause, printButtonText } from "./in_page.mjs";

const server = createServer((request, response) => {
  const path = request.url === "/" ? "index.html" : request.url.split("?")[0];
  readFile(join(process.env.SITE, path), (error, body) => {
    const type = path.endsWith(".html") ? "text/html" : "text/javascript";
    response.writeHead(error ? 404 : 200, { "content-type": type }).end(body);
  });
}).listen(0, "127.0.0.1");
await once(server, "listening");

const profile = mkdtempSync(join(tmpdir(), "wraps-"));
const flags = ["--headless", "--remote-debugging-pipe", `--user-data-dir=${profile}`];
if (process.getuid() === 0) flags.push("--no-sandbox"); // Chromium's sandbox doesn't run as root.
const browser = spawn(process.env.CHROME_PATH || "chromium", flags, {
  stdio: ["ignore", "ignore", "ignore", "pipe", "pipe"],
  timeout: 180_000,
});
const exited = once(browser, "exit").then(() => server.close());

// Chromium's protocol is JSON messages, each ended by a zero byte.
const waiting = [];
let unread = "";
browser.stdio[4].on("data", (chunk) => {
  const messages = (unread + chunk).split("\0");
  unread = messages.pop();
  for (const message of messages.map((text) => JSON.parse(text))) waiting[message.id]?.(message);
});

async function send(method, params, sessionId) {
  const reply = await new Promise((resolve) => {
    const id = waiting.push(resolve) - 1;
    browser.stdio[3].write(JSON.stringify({ id, method, params, sessionId }) + "\0");
  });
  assert.ok(reply.result && !reply.result.exceptionDetails, JSON.stringify(reply));
  return reply.result;
}

// These four run in the page, and return what the Print button then says.
async function press(label) {
  control(label).click();
  await pause();
  return printButtonText();
}

async function enter(label, text) {
  const field = control(label);
  field.value = text;
  field.dispatchEvent(new Event("change", { bubbles: true }));
  await pause();
  return printButtonText();
}

// This goes to the wraps' tab, and fills in the fields whose labels begin with these names.
async function fillIn(fields) {
  control("Wraps and sheets").click();
  for (const [name, value] of Object.entries(fields)) {
    await pause();
    const label = [...document.querySelectorAll("label")].find((it) => it.textContent.startsWith(name));
    label.control.value = value;
    label.control.dispatchEvent(new Event("change", { bubbles: true }));
  }
  await pause();
  return printButtonText();
}

// This goes to the class's tab, and pastes these lines.
async function pasteClass(lines) {
  control("The class").click();
  await pause();
  const field = control("Paste a list");
  field.value = lines.join("\n");
  field.dispatchEvent(new Event("input", { bubbles: true }));
  field.form.requestSubmit();
  await pause();
  return printButtonText();
}

const helpers = Object.entries(inPage).map(([name, code]) => `const ${name} = ${code};`).join("\n");

// `run` calls a function in the page, and `send` sends the page's tab a message.
export async function withPage(use) {
  try {
    const { targetId } = await send("Target.createTarget", { url: "about:blank" });
    const { sessionId } = await send("Target.attachToTarget", { targetId, flatten: true });
    const page = {
      send: (method, params) => send(method, params, sessionId),
      press: (label) => page.run(press, label),
      enter: (label, text) => page.run(enter, label, text),
      fillIn: (fields) => page.run(fillIn, fields),
      pasteClass: (lines) => page.run(pasteClass, lines),
      setMedia: (media) => page.send("Emulation.setEmulatedMedia", { media }),

      // The window has the focus, so that fields hear when they're entered and left.
      async setUpWindow({ width = 1400, height = 900, scale = 1 } = {}) {
        await page.send("Emulation.setDeviceMetricsOverride", { width, height, deviceScaleFactor: scale, mobile: false });
        await page.send("Emulation.setFocusEmulationEnabled", { enabled: true });
      },
      async run(code, ...values) {
        const expression = `{ ${helpers}\n(${code})(...${JSON.stringify(values)}) }`;
        return (await page.send("Runtime.evaluate", { expression, awaitPromise: true, returnByValue: true })).result.value;
      },
      async startAfresh() {
        const origin = `http://127.0.0.1:${server.address().port}`;
        await page.send("Page.navigate", { url: "about:blank" });
        await page.send("Storage.clearDataForOrigin", { origin, storageTypes: "all" });
        await page.send("Page.navigate", { url: `${origin}/` });
        while (!(await page.run(() => !!document.querySelector("#print"))));
      },
      async openSaved(saved) {
        await page.run((text) => {
          localStorage.setItem("bench", text);
          window.isStale = true;
        }, JSON.stringify(saved));
        await page.send("Page.navigate", { url: await page.run(() => location.href) });
        while (!(await page.run(() => !window.isStale && !!document.querySelector("#print"))));
      },
    };
    await page.startAfresh();
    await use(page);
  } finally {
    send("Browser.close");
    await exited;
    rmSync(profile, { recursive: true, force: true, maxRetries: 10 });
  }
}

// Has Chromium print the page to PDF, and measures what's on each page.
import assert from "node:assert/strict";
import { inflateSync } from "node:zlib";

const mmPerPoint = 25.4 / 72;

// Each paper's size, in millimeters.
export const papers = { letter: [215.9, 279.4], tabloid: [279.4, 431.8], a4: [210, 297], a3: [297, 420] };

// Each page's size, and the lengths of its straight lines, in millimeters.
function readPages(pdf) {
  return [...pdf.matchAll(/\/MediaBox \[0 0 (\S+) (\S+)\].*?\/Contents (\d+) 0 R/gs)].map(([, width, height, id]) => {
    const start = pdf.indexOf("stream\n", pdf.indexOf(`\n${id} 0 obj`)) + "stream\n".length;
    const contents = inflateSync(Buffer.from(pdf.slice(start, pdf.indexOf("\nendstream", start)), "latin1"));
    return { size: [width * mmPerPoint, height * mmPerPoint], lines: readLines(contents.toString("latin1")) };
  });
}

function readLines(contents) {
  const lines = [], saved = [];
  let matrix = [1, 0, 0, 1], pen = [0, 0];
  const apply = (x, y) => [x * matrix[0] + y * matrix[2], x * matrix[1] + y * matrix[3]];
  for (const row of contents.split("\n")) {
    const words = row.split(" "), operator = words.pop(), [a, b, c, d] = words.map(Number);
    if (operator === "q") saved.push(matrix);
    if (operator === "Q") matrix = saved.pop();
    if (operator === "cm") matrix = [...apply(a, b), ...apply(c, d)];
    if (operator === "l") lines.push(apply(a - pen[0], b - pen[1]).map((it) => Math.abs(it) * mmPerPoint));
    if (operator === "l" || operator === "m") pen = [a, b];
  }
  return lines;
}

export const isNear = (found, wanted, error) => found.every((it, i) => Math.abs(it - wanted[i]) <= error);

export async function printPages(page) {
  const { data } = await page.send("Page.printToPDF", { preferCSSPageSize: true });
  return readPages(Buffer.from(data, "base64").toString("latin1"));
}

export function expectTrueSheets(pages, count, paper) {
  assert.equal(pages.length, count);
  for (const { size, lines } of pages) {
    assert.ok(isNear(size, paper, 0.5), `the paper is ${size}, and not ${paper}`);
    assert.ok(lines.some((line) => isNear(line, [152.4, 0], 0.05)), "no true ruler across");
    assert.ok(lines.some((line) => isNear(line, [0, 152.4], 0.05)), "no true ruler down");

    // This is an alignment mark, which is in the drawing's own window.
    assert.ok(lines.some((line) => isNear(line, [9, 0], 0.003)), "the drawing is scaled");
  }
}

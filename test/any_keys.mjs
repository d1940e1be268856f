#!/usr/bin/env node
// Presses real keys at random, beside a plain model of the fields and their history. After each,
// every field has to show what the model does, and what would print is that or nothing.
import assert from "node:assert/strict";
import { withPage } from "./support/browser.mjs";
import { oneOf } from "./support/dice.mjs";
import { control } from "./support/in_page.mjs";

// What can be typed in each field, with the length in ticks and how it's then shown. Each field has
// two lengths that look alike.
const [inch, mm] = [8128, 320];
const choices = {
  "Post width": [["8 1/8", 8.125 * inch], ["206.4 mm", 2064 * mm / 10, "8 1/8"], ["8.25", 8.25 * inch, "8 1/4"]],
  "Beam depth": [["7 7/8", 7.875 * inch], ["200 mm", 200 * mm, "7 7/8"], ["8", 8 * inch]],
  "Peg diameter": [["3/4", 0.75 * inch], ["19 mm", 19 * mm, "3/4"], ["5/8", 0.625 * inch]],
  "To tenon's end": [["2", 2 * inch], ["50.7 mm", 507 * mm / 10, "2"], ["3", 3 * inch]],
  "Ann's post width": [["8 1/4", 8.25 * inch], ["209.5 mm", 2095 * mm / 10, "8 1/4"], ["9", 9 * inch]],
};
const fields = Object.keys(choices);
const shown = (field, length) => choices[field].filter((it) => it[1] === length).map((it) => it[2] ?? it[0])[0];

// This runs in the page. The class's tab is showing, so it's Ann's wraps that print.
async function readPage(fields) {
  await new Promise(requestAnimationFrame);
  const { design, roster } = JSON.parse(localStorage.getItem("bench"));
  const onPaper = (selector) => [...document.querySelectorAll(`.sheet:not([hidden] *) ${selector}`)].map((it) => it.textContent);
  return {
    texts: fields.map((label) => control(label).value),
    lengths: [design.post.width, design.beam.width, design.joint.peg_diameter, design.margins.tenon_end, roster[0].post.width],
    post: onPaper(".sizes")[0]?.split(" × ")[0] ?? "none",
    bore: onPaper(".note").find((it) => it.startsWith("Bore")) ?? "none",
  };
}

await withPage(async (page) => {
  await page.setUpWindow();
  const [mod, shift] = [process.platform === "darwin" ? 4 : 2, 8];
  async function press(key, windowsVirtualKeyCode, more) {
    await page.send("Input.dispatchKeyEvent", { type: "keyDown", key, windowsVirtualKeyCode, ...more });
    await page.send("Input.dispatchKeyEvent", { type: "keyUp", key, windowsVirtualKeyCode });
  }

  // The other groups are closed, since a field that's out of sight has to keep up too.
  const goTo = (label) => page.run((label) => {
    const field = control(label);
    if (field.closest("details")) field.closest("details").open = true;
    field.select();
    for (const group of document.querySelectorAll("details")) group.open = group.contains(field);
  }, label);

  for (let session = 0; session < 6; session++) {
    await page.startAfresh();
    await page.pasteClass(["Ann; 8 1/4; 8; 8; 6"]);

    // A reload takes the paste out of the history.
    await page.openSaved(await page.run(() => JSON.parse(localStorage.getItem("bench"))));
    await page.pasteClass([]);

    let lengths = fields.map((field) => choices[field][0][1]), past = [], future = [], focus = fields[0], typing;
    await goTo(focus);
    function finish() {
      const at = fields.indexOf(focus);
      if (typing?.[1] && typing[1] !== lengths[at]) [past, future, lengths] = [[...past, lengths], [], lengths.with(at, typing[1])];
      typing = undefined;
    }
    function travel(from, to) {
      if (from.length === 0) return;
      to.push(lengths);
      lengths = from.pop();
    }

    const steps = {
      async type(choice) {
        if (!choices[focus]) return;
        typing = choice ?? oneOf(...choices[focus], ["81/4"]);
        await goTo(focus);
        await page.send("Input.insertText", { text: typing[0] });
      },

      // She enters a size, and then types the figure that it's shown as.
      async retype() {
        await steps.type(choices[focus]?.[1]).then(steps.enter);
        await steps.type(choices[focus]?.[0]);
      },
      async enter() {
        if (choices[focus]) await press("Enter", 13, { text: "\r" }).then(finish);
      },
      async move() {
        finish();
        focus = oneOf(...[...fields, "Paste a list"].filter((it) => it !== focus));
        await goTo(focus);
      },
      async undo() {
        if (!typing) travel(past, future);
        typing = undefined;
        await press("z", 90, { code: "KeyZ", modifiers: mod });
      },
      async redo() {
        if (!typing) travel(future, past);
        await oneOf(() => press("Z", 90, { code: "KeyZ", modifiers: mod | shift }), () => press("y", 89, { code: "KeyY", modifiers: mod }))();
      },

      // The browser's own Undo and Redo reach whichever field was last typed in, and may focus it.
      async menu() {
        await steps.move();
        await press("Unidentified", 0, { commands: [oneOf("undo", "redo")] });
        await goTo(focus);
      },
    };

    for (let turn = 0; turn < 80; turn++) {
      const step = oneOf("type", "type", "retype", "enter", "enter", "move", "move", "undo", "undo", "redo", "menu");
      await steps[step]();
      const prints = !typing && lengths[3] < 3 * inch;
      const when = `turn ${turn} of session ${session}: ${step} in ${focus}`;
      assert.deepEqual({ when, ...(await page.run(readPage, fields)) }, {
        when,
        texts: fields.map((field, i) => (typing && field === focus ? typing[0] : shown(field, lengths[i]))),
        lengths,
        post: prints ? `Post ${shown(fields[4], lengths[4])}` : "none",
        bore: prints ? `Bore ${shown(fields[2], lengths[2])} in` : "none",
      });
    }
  }
});

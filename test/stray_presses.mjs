#!/usr/bin/env node
// Whatever is pressed, and wherever the page is scrolled, the second half of a double press reaches
// nothing that wasn't under the first. Each second half is made in time, but arrives late, as it
// would on a slow phone.
import assert from "node:assert/strict";
import { test } from "node:test";
import { setTimeout as sleep } from "node:timers/promises";
import { win } from "./known_aims.mjs";
import { openPhone } from "./phone.mjs";

const witness = `{
  const controls = "button, input, .yard, dialog";
  window.controlAt = ({ x, y }) => document.elementFromPoint(x, y)?.closest(controls);
  window.reached = [];
  const note = ({ type, currentTarget: { ariaLabel, textContent } }) =>
    reached.push(type + " on " + (ariaLabel ?? textContent));

  window.watchControls = () => {
    reached.length = 0;
    for (const control of document.querySelectorAll(controls)) {
      for (const type of ["pointerdown", "click", "input"]) control.addEventListener(type, note);
    }
  };

  window.outcome = () => ({
    reached,
    aim: [...document.querySelectorAll(".dial input")].map((slider) => slider.value),
    dialog: document.querySelector("dialog[open]")?.ariaLabel,
  });
}`;

// Each of these changes what lies under it. It follows a win, and then a press on the other button.
const firstHalves = [
  ["Songbook"],
  ["How to play"],
  ["Next courtyard"],
  ["Replay"],
  [".recall"],
  ["Skip", "Throw"],
  ["Close", "How to play"],
  ["Make me up a tune", "Songbook"],
  ...[1, 4, 5, 8, 9, 12].map((n) => [`.tune:nth-child(${n})`, "Songbook"]),
];

const slips = [[0, 0], [0, 28], [0, -28], [28, 0], [-28, 0]];

// The same numbers from 0 to 1 on every run.
let seed = 1;
const random = () => (seed = (seed * 48271) % 2147483647) / 2147483647;

for (const [pointer, width, height] of [["finger", 375, 667], ["mouse", 667, 375]]) {
  test(`the second half of a double press by ${pointer} reaches nothing new`, async () => {
    const phone = await openPhone(1, width, height, witness);
    const slipsThrough = [];
    let secondHalves = 0;
    for (const [target, opener] of firstHalves) {
      await phone.visit(1);
      await phone.land(...win);
      if (opener) await phone.click(opener);
      await phone.bringTo(target, random() * (height - 80));

      const box = await phone.box(target);
      const first = { x: box.x + 4 + random() * (box.width - 8), y: box.y + box.height / 2 };
      const start = Date.now();
      await phone.run(`void (window.underFirst = controlAt(${JSON.stringify(first)}))`);
      await phone.press(pointer, first, start);
      await sleep(520);

      for (const [i, [x, y]] of slips.entries()) {
        const second = { x: first.x + x, y: first.y + y };
        if (await phone.run(`controlAt(${JSON.stringify(second)}) === underFirst`)) continue;
        const before = await phone.run("watchControls(), outcome()");
        await phone.press(pointer, second, start + 200 + 60 * i);
        const after = await phone.run("outcome()");
        secondHalves++;
        if (JSON.stringify(after) === JSON.stringify(before)) continue;
        slipsThrough.push(`${target}, then ${JSON.stringify(after)}`);
        break;
      }
    }

    assert.deepEqual(slipsThrough, []);
    assert.ok(secondHalves > 4 * firstHalves.length, `only ${secondHalves} were tried`);
    await phone.close();
  });
}

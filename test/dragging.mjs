#!/usr/bin/env node
// Holds a finger on the courtyard, for what a page test can't show: real time and a lost focus.
import assert from "node:assert/strict";
import { test } from "node:test";
import { setTimeout as sleep } from "node:timers/promises";
import { drifter } from "./known_aims.mjs";
import { openPhone } from "./phone.mjs";

async function openWithArrowHeld() {
  const phone = await openPhone(1, 390, 844);
  await phone.aim(...drifter);
  const { x, y, width, height } = await phone.box(".yard");
  await phone.touch("touchStart", [{ x: x + width / 2, y: y + height / 3 }]);
  await phone.settle();
  assert.deepEqual(await phone.texts(".dial b"), ["straight", "100"]);
  return phone;
}

test("a drag is called off when the window loses the focus", async () => {
  const phone = await openWithArrowHeld();
  await phone.run(`dispatchEvent(new Event("blur"))`);
  await phone.settle();
  assert.deepEqual(await phone.texts(".dial b"), ["13.0° right", "8"]);
  await phone.touch("touchEnd", []);
  await phone.settle();
  assert.deepEqual(await phone.texts(".dial b"), ["13.0° right", "8"]);
  assert.deepEqual(await phone.texts(".skip, .entry"), []);
  await phone.close();
});

test("a finger that's held still for two seconds throws when it lifts", async () => {
  const phone = await openWithArrowHeld();
  await sleep(2000);
  await phone.touch("touchEnd", []);
  await phone.until(`document.querySelector(".entry")`);
  assert.deepEqual(await phone.texts(".entry .aimed"), ["straight at 100"]);
  await phone.close();
});

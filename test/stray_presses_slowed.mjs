#!/usr/bin/env node
// Double taps that fall through if the page is slow to answer, made with the processor slowed down.
// They're apart from stray_presses.mjs only so that neither script takes a minute.
import assert from "node:assert/strict";
import { test } from "node:test";
import { winIn11, winIn12 } from "./known_aims.mjs";
import { openPhone } from "./phone.mjs";

// Lists each note of the tune as the page plays it.
const noteTaker = `
  window.played = [];
  new MutationObserver(() => {
    const note = document.querySelector(".note.sounding")?.ariaLabel;
    if (note && note !== played.at(-1)) played.push(note);
  }).observe(document, { subtree: true, attributeFilter: ["class"] });`;

// Waits for whatever is playing to end, and checks that it was all of courtyard 12's tune.
async function expectOdeToJoy(phone) {
  await phone.until(`played.at(-1) === "Note 7, E" || document.querySelector(".trail, .chalk")`);
  assert.deepEqual(await phone.texts(".phrase h2"), ["Ode to Joy"]);
  assert.equal(await phone.run(`played.map((note) => note.at(-1)).join(" ")`), "E E F G G F E");
}

for (const slowness of [1, 4]) {
  test(`at 1/${slowness} speed, a double tap on Next courtyard keeps the next star`, async () => {
    const phone = await openPhone(11, 375, 667, noteTaker);
    await phone.scrollTo(80);
    await phone.land(...winIn11);
    await phone.slow(slowness);
    await phone.tap({ x: 280, y: 227 }, { x: 280, y: 227 });
    await expectOdeToJoy(phone);

    await phone.slow(1);
    await phone.visit(12);
    await phone.land(...winIn12);
    assert.deepEqual(await phone.texts(".phrase .best"), ["★ 100%"]);
    await phone.close();
  });

  test(`at 1/${slowness} speed, a double tap in the songbook throws nothing`, async () => {
    const phone = await openPhone(1, 390, 844, noteTaker);
    await phone.click("Songbook");
    await phone.slow(slowness);
    await phone.tap({ x: 275, y: 728 }, { x: 275, y: 728 });
    await expectOdeToJoy(phone);
    assert.deepEqual(await phone.texts(".best, .entry, .skip"), []);
    assert.deepEqual(await phone.texts(".dial b"), ["straight", "50"]);
    await phone.close();
  });
}

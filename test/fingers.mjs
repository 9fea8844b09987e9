#!/usr/bin/env node
// Plays the built page for what a page test can't show: a slow processor, zoom and scroll bars.
import assert from "node:assert/strict";
import { test } from "node:test";
import { openPhone } from "./phone.mjs";

// Lists each note of the tune as the page plays it.
const noteTaker = `
  window.played = [];
  new MutationObserver(() => {
    const note = document.querySelector(".note.sounding")?.ariaLabel;
    if (note && note !== played.at(-1)) played.push(note);
  }).observe(document, { subtree: true, attributeFilter: ["class"] });`;

// Waits for whatever is playing to end, and checks that it was all of courtyard 12's tune.
async function expectOdeToJoy(phone) {
  await phone.until(`played.at(-1) === "Note 7, E" || document.querySelector(".trail, .chalk")`);
  assert.deepEqual(await phone.texts(".phrase h2"), ["Ode to Joy"]);
  assert.equal(await phone.run(`played.map((note) => note.at(-1)).join(" ")`), "E E F G G F E");
}

for (const slowness of [1, 4]) {
  test(`at 1/${slowness} speed, a double tap on Next courtyard keeps the next star`, async () => {
    const phone = await openPhone(11, 375, 667, noteTaker);
    await phone.scrollTo(80);
    await phone.aim(-130, 82);
    await phone.click("Throw");
    await phone.click("Skip");
    await phone.slow(slowness);
    await phone.tap({ x: 280, y: 227 }, { x: 280, y: 227 });
    await expectOdeToJoy(phone);

    await phone.slow(1);
    await phone.visit(12);
    await phone.aim(84, 81);
    await phone.click("Throw");
    await phone.click("Skip");
    assert.deepEqual(await phone.texts(".phrase .best"), ["★ 100%"]);
    await phone.close();
  });

  test(`at 1/${slowness} speed, a double tap in the songbook throws nothing`, async () => {
    const phone = await openPhone(1, 390, 844, noteTaker);
    await phone.click("Songbook");
    await phone.slow(slowness);
    await phone.tap({ x: 275, y: 728 }, { x: 275, y: 728 });
    await expectOdeToJoy(phone);
    assert.deepEqual(await phone.texts(".best, .entry, .skip"), []);
    assert.deepEqual(await phone.texts(".dial b"), ["straight", "50"]);
    await phone.close();
  });
}

test("a pinch on the courtyard zooms, and then one finger aims and throws", async () => {
  const phone = await openPhone(1, 390, 844);
  await phone.aim(26, 8);
  await phone.pinch(await phone.middle(".yard"), 200);
  assert.deepEqual(await phone.texts(".dial b"), ["13.0° right", "8"]);
  assert.deepEqual(await phone.texts(".skip, .entry"), []);
  assert.ok((await phone.run("visualViewport.scale")) > 1.2, "the page hasn't zoomed");

  // This is 181 cm from the thrower, at 30 degrees.
  const { x, y, width } = await phone.box(".yard");
  const spot = { x: x + (640.4 * width) / 1100, y: y + (540.5 * width) / 1100 };
  await phone.touch("touchStart", [{ x: spot.x - 60, y: spot.y - 60 }]);
  await phone.touch("touchMove", [spot]);
  await phone.touch("touchEnd", []);
  await phone.until(`document.querySelector(".entry")`);
  assert.deepEqual(await phone.texts(".entry .aimed"), ["30.0° right at 64"]);
  await phone.close();
});

test("a result that brings a scroll bar moves neither the courtyard nor Throw", async () => {
  const phone = await openPhone(4, 900, 690);
  await phone.becomeDesktop();
  await phone.aim(7, 47);
  await phone.click("Throw");
  const scrolls = () => phone.run("document.documentElement.scrollHeight > innerHeight");
  const before = [await phone.box(".yard"), await phone.box("Throw")];
  const scrolled = await scrolls();
  await phone.click("Skip");
  assert.deepEqual([await phone.box(".yard"), await phone.box("Throw")], before);
  assert.deepEqual([scrolled, await scrolls()], [false, true]);
  await phone.close();
});

#!/usr/bin/env node
// Pinches the built page, since a page test can't zoom.
import assert from "node:assert/strict";
import { test } from "node:test";
import { drifter } from "./known_aims.mjs";
import { openPhone } from "./phone.mjs";

test("a pinch on the courtyard zooms, and then one finger aims and throws", async () => {
  const phone = await openPhone(1, 390, 844);
  await phone.aim(...drifter);
  await phone.pinch(await phone.middle(".yard"), 200);
  assert.deepEqual(await phone.texts(".dial b"), ["13.0° right", "8"]);
  assert.deepEqual(await phone.texts(".skip, .entry"), []);
  assert.ok((await phone.run("visualViewport.scale")) > 1.2, "the page hasn't zoomed");

  // This is 181 cm from the thrower, at 30 degrees.
  const { x, y, width } = await phone.box(".yard");
  const spot = { x: x + (640.4 * width) / 1100, y: y + (540.5 * width) / 1100 };
  await phone.touch("touchStart", [{ x: spot.x - 60, y: spot.y - 60 }]);
  await phone.touch("touchMove", [spot]);
  await phone.touch("touchEnd", []);
  await phone.until(`document.querySelector(".entry")`);
  assert.deepEqual(await phone.texts(".entry .aimed"), ["30.0° right at 64"]);
  await phone.close();
});

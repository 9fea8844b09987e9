#!/usr/bin/env node
// Throws in a window whose scroll bars take up room, which a page test's don't.
import assert from "node:assert/strict";
import { test } from "node:test";
import { thirteenNotesIn4 } from "./known_aims.mjs";
import { openPhone } from "./phone.mjs";

test("a result that brings a scroll bar moves neither the courtyard nor Throw", async () => {
  const phone = await openPhone(4, 900, 690);
  await phone.becomeDesktop();
  await phone.aim(...thirteenNotesIn4);
  await phone.click("Throw");
  const scrolls = () => phone.run("document.documentElement.scrollHeight > innerHeight");
  const before = [await phone.box(".yard"), await phone.box("Throw")];
  const scrolled = await scrolls();
  await phone.click("Skip");
  assert.deepEqual([await phone.box(".yard"), await phone.box("Throw")], before);
  assert.deepEqual([scrolled, await scrolls()], [false, true]);
  await phone.close();
});

#!/usr/bin/env node
// Plays the built page in a browser that refuses to start sound.
import assert from "node:assert/strict";
import { test } from "node:test";
import { win } from "./known_aims.mjs";
import { chromium, click, firstPresses, record, throwAt, wait } from "./recording.mjs";

const pageText = "document.body.innerText";

test("a browser that refuses to start sound is reported in plain words", async () => {
  const tab = await chromium.open("/?yard=1");
  for (const step of [`studio.refuseSound("won't resume")`, click("Listen"), wait(1)]) {
    await tab.run(step);
  }
  assert.doesNotMatch(await tab.run(pageText), /Something went wrong/);
  assert.match(await tab.run(pageText), /Sound couldn’t start/);
  await tab.close();
});

const warnsOfSound = (isExpected) => async (tab) => {
  const text = await tab.run(pageText);
  assert.doesNotMatch(text, /Something went wrong/);
  assert.equal(text.includes("Sound couldn’t start"), isExpected, text);
};

const hasWon = async (tab) => assert.match(await tab.run(pageText), /Note perfect!/);

for (const how of ["won't resume", "won't open", "closes", "is missing"]) {
  test(`if Web Audio ${how}, the page says so, plays on, and tries at each press`, async () => {
    const refused = [`studio.refuseSound("${how}")`, ...throwAt(...win), wait(4), hasWon];
    const refusedAgain = [warnsOfSound(true), click("Note 3, C"), wait(0.1), warnsOfSound(true)];
    const retries = Object.values(firstPresses).map((press) => [press, "E D C"]);
    for (const [press, tune] of [...retries, [click("Note 2, D"), "D"]]) {
      const allowed = ["studio.allowSound()", press, wait(2), warnsOfSound(false)];
      const { names } = await record(1, refused, refusedAgain, ...allowed);
      assert.equal(names.join(" "), tune);
    }
  });
}

test("the warning stays while sound is tried again, and goes however it starts", async () => {
  const refused = [`studio.refuseSound("won't resume")`, click("Listen"), wait(4)];
  const trying = ["studio.allowSound()", "studio.holdSound()", click("Listen"), wait(4)];
  for (const start of ["studio.freeSound()", "studio.startSoundUnasked()"]) {
    await record(1, refused, trying, warnsOfSound(true), start, wait(1), warnsOfSound(false));
  }
});

test("a warning that's been dismissed comes back at the next refusal", async () => {
  const refused = [click("Listen"), wait(1), warnsOfSound(true)];
  const dismissed = [click("Play on"), wait(1), warnsOfSound(false)];
  await record(1, `studio.refuseSound("won't resume")`, refused, dismissed, refused);
});

test("Skip tries again too, and its last note is held while sound starts", async () => {
  const refused = [`studio.refuseSound("won't resume")`, ...throwAt(...win), wait(0.1)];
  const skipped = ["studio.allowSound()", click("Skip"), wait(1), warnsOfSound(false), hasWon];
  const { names } = await record(1, refused, warnsOfSound(true), skipped);
  assert.deepEqual(names, ["C"]);
});

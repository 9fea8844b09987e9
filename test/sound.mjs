#!/usr/bin/env node
// Plays the built page in Chromium, and listens to the samples that reach its loudspeaker.
import assert from "node:assert/strict";
import { test } from "node:test";
import { lastAbove, levelOf } from "./ear.mjs";
import { flurryIn3, nineteenNotesIn16, win, winIn5 } from "./known_aims.mjs";
import { chromium, click, firstPresses, record, throwAt, wait } from "./recording.mjs";

for (const [name, press] of Object.entries(firstPresses)) {
  test(`a player who begins with ${name} hears the tune, in its rhythm`, async () => {
    const { notes, names } = await record(1, press, wait(3));
    assert.deepEqual(names, ["E", "D", "C"]);

    // The ball strikes at these ticks, of which there are 240 in a second.
    for (const [i, tick] of [127, 259, 391].entries()) {
      const delay = notes[i].seconds - tick / 240;
      assert.ok(0 <= delay && delay < 0.06, `${names[i]} is ${delay} s late`);
    }
  });
}

test("a player who begins with a single note hears it, though sound is waking", async () => {
  const { names } = await record(1, click("Note 2, D"));
  assert.deepEqual(names, ["D"]);
});

test("all ten notes are heard in tune", async () => {
  const tunes = { 2: "F A C′", 3: "E′ C′ D′ G", 4: "C E F G", 7: "D G B G B" };
  for (const [yard, tune] of Object.entries(tunes)) {
    const { names } = await record(yard, click("Listen"), wait(4));
    assert.equal(names.join(" "), tune);
  }
});

test("a note that's struck three times in quick succession is heard three times", async () => {
  const { names } = await record(5, click("Show me"), wait(3));
  assert.deepEqual(names, ["A", "A", "A", "F"]);
});

test("the lightest graze rings, and a harder hit is louder and brighter", async () => {
  // Each of these strikes only the E, with forces of 0, 30 and 90, as sounding.tests checks.
  const hits = [];
  for (const [turn, power] of [[26, 15], [25, 50], [30, 100]]) {
    const { notes, names, right } = await record(1, throwAt(turn, power), wait(4));
    assert.deepEqual(names, ["E"]);
    const rings = lastAbove(0.002, right) - notes[0].seconds;
    assert.ok(0.5 < rings && rings < 2.5, `it rings for ${rings} s`);
    hits.push(notes[0]);
  }

  const [graze, soft, hard] = hits;
  const shown = JSON.stringify(hits);
  assert.ok(0.03 < graze.right && graze.right < soft.right && soft.right < hard.right, shown);
  assert.ok(graze.brightness * 1.1 < soft.brightness, shown);
  assert.ok(soft.brightness * 2 < hard.brightness, shown);
});

test("of two hits with the gale behind them, the harder is louder and brighter", async () => {
  const [hard] = (await record(3, throwAt(-90, 70), wait(2))).notes;
  const [harder] = (await record(3, throwAt(-90, 100), wait(2))).notes;
  const shown = JSON.stringify([hard, harder]);
  assert.ok(hard.left < harder.left && hard.brightness * 1.05 < harder.brightness, shown);
});

test("a replay rings as loud and as bright as its throw did, wherever the aim has gone", async () => {
  const replay = [`studio.slide("Power", 10)`, click("Replay"), wait(4)];
  const { notes, names } = await record(1, throwAt(...win), wait(5), replay);
  assert.equal(names.join(" "), "E D C E D C");
  for (const [i, thrown] of notes.slice(0, 3).entries()) {
    for (const measure of ["left", "right", "brightness"]) {
      const ratio = notes[i + 3][measure] / thrown[measure];
      assert.ok(Math.abs(ratio - 1) < 0.05, `${names[i]}'s ${measure} changes by ${ratio} times`);
    }
  }
});

test("a flurry of the hardest hits doesn't clip, or lose a note", async () => {
  // Its first four strikes come within half a second, with forces of 83 and up.
  const { names } = await record(3, throwAt(...flurryIn3), wait(4));
  assert.equal(names.join(" "), "D C′ D C′ D G D");
});

const skipped = (turn, power) => [...throwAt(turn, power), wait(0.1), click("Skip"), wait(4)];

test("a skip plays the strikes that were yet to come, a tenth of a second apart", async () => {
  for (const [yard, turn, power, tune] of [[1, ...win, "EDC"], [5, ...winIn5, "AAAF"]]) {
    const { notes, right } = await record(yard, skipped(turn, power));
    const start = notes[0].seconds;
    const tenths = notes.map((note) => Math.round(10 * (note.seconds - start)));

    // So soon after three hard hits, the softer F makes no jump in the treble. Its pitch shows it.
    assert.deepEqual(tenths, [0, 1, 2]);
    for (const name of new Set(tune)) {
      const first = [0, 1, 2, 3].find((i) => levelOf(name, right, start + i / 10) > 0.02);
      assert.equal(first, tune.indexOf(name), `${name} comes in at place ${first}`);
    }
  }
});

test("skipping a flurry of the hardest hits, or 19 strikes, doesn't clip", async () => {
  for (const [yard, turn, power] of [[3, ...flurryIn3], [16, ...nineteenNotesIn16]]) {
    const { right } = await record(yard, skipped(turn, power));
    assert.ok(lastAbove(0.002, right) > 1, "it's silent");
  }
});

test("a railing is heard on its own side", async () => {
  const [onTheLeft] = (await record(1, throwAt(-40, 100), wait(2))).notes;
  const [onTheRight] = (await record(1, throwAt(143, 100), wait(2))).notes;
  assert.ok(onTheLeft.left > 1.5 * onTheLeft.right, JSON.stringify(onTheLeft));
  assert.ok(onTheRight.right > 1.5 * onTheRight.left, JSON.stringify(onTheRight));
});

test("interrupted sound comes back at the next press, without the notes it missed", async () => {
  const interrupted = [click("Listen"), wait(0.9), "studio.interrupt()", wait(3)];
  const { names } = await record(1, interrupted, click("Listen"), wait(3));
  assert.deepEqual(names, ["E", "E", "D", "C"]);
});

test("notes that fell while sound couldn't start don't all ring out when it does", async () => {
  const unheard = ["studio.holdSound()", click("Listen"), wait(4), "studio.freeSound()", wait(1)];
  const { names } = await record(1, unheard, click("Listen"), wait(3));
  assert.deepEqual(names, ["E", "D", "C"]);
});

test("sound that's slow to start begins with the latest note, if it's still ringing", async () => {
  // The notes fall at 0.53, 1.08 and 1.63 seconds.
  const heardAfter = { 0.3: "E D C", 0.7: "E D C", 1.2: "D C", 2.5: "C", 2.8: "" };
  for (const [delay, tune] of Object.entries(heardAfter)) {
    const waking = ["studio.holdSound()", click("Listen"), wait(delay), "studio.freeSound()"];
    const { names } = await record(1, waking, wait(2));
    assert.equal(names.join(" "), tune, `after ${delay} s`);
  }
});

test("a browser that has no Web Audio can still play the game", async () => {
  const tab = await chromium.open("/?yard=1");
  for (const step of ["delete window.AudioContext", ...throwAt(...win), wait(4)]) {
    await tab.run(step);
  }
  assert.equal(await tab.run(`document.querySelector(".percent")?.textContent`), "100%");
  await tab.close();
});

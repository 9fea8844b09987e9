// Plays the built page in Chromium, and records the samples that reach its loudspeaker.
import assert from "node:assert/strict";
import { readFile } from "node:fs/promises";
import { after } from "node:test";
import { launch } from "./chromium.mjs";
import { findNotes, peak } from "./ear.mjs";
import { win } from "./known_aims.mjs";

const studio = await readFile(new URL("studio.js", import.meta.url), "utf8");
export const chromium = await launch(process.env.SITE, studio);
after(() => chromium.close());

// A step is a line of JavaScript for the tab to run, a function that checks the tab, or a list.
export const click = (name) => `studio.click("${name}")`;
export const wait = (seconds) => `studio.wait(${seconds})`;
export const throwAt = (turn, power) => [
  `studio.slide("Direction", ${turn})`,
  `studio.slide("Power", ${power})`,
  click("Throw"),
];

export async function record(yard, ...steps) {
  const tab = await chromium.open(`/?yard=${yard}`);
  for (const step of steps.flat()) await (typeof step === "function" ? step(tab) : tab.run(step));
  const [left, right] = (await tab.run("studio.render()")).map(
    (channel) => new Float32Array(new Uint8Array(Buffer.from(channel, "base64")).buffer),
  );
  await tab.close();

  assert.ok(peak(left) < 1 && peak(right) < 1, "the sound clips");
  const notes = findNotes(left, right);
  return { notes, names: notes.map((note) => note.name), right };
}

export const firstPresses = {
  "Listen": click("Listen"),
  "Show me": click("Show me"),
  "the winning throw": throwAt(...win),
};

#!/usr/bin/env node
// Plays the built page in Chromium, and looks at the pixels that reach its screen.
import assert from "node:assert/strict";
import { readFile } from "node:fs/promises";
import { after, test } from "node:test";
import { launch } from "./chromium.mjs";

const read = (name) => readFile(new URL(name, import.meta.url), "utf8");
const chromium = await launch(process.env.SITE, (await read("studio.js")) + (await read("eye.js")));
after(() => chromium.close());

// Opens a courtyard, presses Hint or Show me, and makes a throw.
async function play(yard, help, turn, power) {
  const tab = await chromium.open(`/?yard=${yard}`);
  await tab.resize(1500, 900);
  await tab.run(`studio.click("${help}").then(() => studio.wait(4))`);
  await tab.run(`studio.slide("Direction", ${turn})`);
  await tab.run(`studio.slide("Power", ${power})`);
  await tab.run(`studio.click("Throw").then(() => studio.wait(9)).then(eye.keepStill)`);
  return tab;
}

async function colorsAt(tab, points) {
  return tab.run(`eye.colorsAt(${JSON.stringify(points)}, "${await tab.screenshot()}")`);
}

const difference = (one, other) => Math.hypot(...one.map((channel, i) => channel - other[i]));
const median = (numbers) => numbers.toSorted((a, b) => a - b)[numbers.length >> 1];

// How much a line changes the picture at each point that's behind a railing, as a share of how much
// it does in the open.
async function strengthsBehindRailings(tab, line) {
  const points = await tab.run(`eye.line("${line}")`);
  await tab.run(`eye.showOnly("${line}")`);
  const drawn = await colorsAt(tab, points);
  await tab.run("eye.showOnly()");
  const strengths = (await colorsAt(tab, points)).map((bare, i) => difference(bare, drawn[i]));

  const usual = median(strengths.filter((_, i) => points[i].isInTheOpen));
  if (line === ".best-path") assert.ok(40 < usual && usual < 80, `${line} is ${usual} strong`);
  else assert.ok(usual > 80, `${line} is faint in the open`);
  return strengths.filter((_, i) => points[i].isBehind).map((strength) => strength / usual);
}

test("in courtyard 12, the first trail and hint don't seem to pass through railings", async () => {
  const tab = await play(12, "Hint", 0, 50);
  for (const line of [".trail", ".chalk polyline"]) {
    const strongest = Math.max(...(await strengthsBehindRailings(tab, line)));
    assert.ok(0.2 < strongest && strongest < 0.5, `${line} keeps ${strongest} of its strength`);
  }
  await tab.close();
});

// In each of these, the arrow, the trail, the chalk and the best path all pass behind a railing.
const throws = [[12, 96, 100], [13, -100, 90], [210, 96, 100]];

for (const [yard, turn, power] of throws) {
  test(`in courtyard ${yard}, every line fades behind a railing, and still shows`, async () => {
    const tab = await play(yard, "Show me", turn, power);
    for (const line of [".shaft", ".trail", ".chalk polyline", ".best-path"]) {
      const strongest = Math.max(...(await strengthsBehindRailings(tab, line)));
      assert.ok(0.2 < strongest && strongest < 0.5, `${line} keeps ${strongest} of its strength`);
    }
    await tab.close();
  });

  test(`in courtyard ${yard}, every railing's foot shows in its note's color`, async () => {
    const tab = await play(yard, "Hint", turn, power);
    for (const { color, points } of await tab.run("eye.feet()")) {
      const shown = (await colorsAt(tab, points)).filter((seen) => difference(seen, color) < 30);
      assert.ok(shown.length > points.length / 2, `${shown.length} of ${points.length} points do`);
    }
    await tab.close();
  });
}

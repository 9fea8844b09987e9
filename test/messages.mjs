#!/usr/bin/env node
// While a ball is in the air and the courtyard is in view, Skip can be seen and pressed, and so can
// each of the page's messages.
import assert from "node:assert/strict";
import { test } from "node:test";
import { setTimeout as sleep } from "node:timers/promises";
import { drifter, win } from "./known_aims.mjs";
import { openPhone } from "./phone.mjs";

const noSound = "delete window.AudioContext;";
const noRoom = `Storage.prototype.setItem = () => {
  throw new DOMException("It's full.", "QuotaExceededError");
};`;

// Time stands still for the ball, so it stays in the air until it's skipped.
const stillAir = `{
  const request = requestAnimationFrame;
  window.requestAnimationFrame = (callback) => request(() => callback(0));
}`;

const lookout = `{
  const box = (element) => element.getBoundingClientRect();
  const inView = ({ left, top, right, bottom }) => {
    const { offsetLeft, offsetTop, width, height } = visualViewport;
    return {
      width: Math.min(right, offsetLeft + width) - Math.max(left, offsetLeft),
      height: Math.min(bottom, offsetTop + height) - Math.max(top, offsetTop),
    };
  };
  const isCutOff = (whole) =>
    inView(whole).width < whole.width - 1 || inView(whole).height < whole.height - 1;
  const overlap = (a, b) =>
    a.left < b.right && b.left < a.right && a.top < b.bottom && b.top < a.bottom;
  const takesPress = (button) => {
    const { x, y, width, height } = box(button);
    return button.contains(document.elementFromPoint(x + width / 2, y + height / 2));
  };

  window.messages = () => [...document.querySelectorAll(".toast, #notices p")];

  // Whether enough of the courtyard shows to hold Skip, clear of the courtyard's edge.
  window.hasRoomForSkip = () => {
    const [yard, { scale }] = [box(document.querySelector(".yard")), visualViewport];
    const edge = 0.012 * yard.width;
    return inView(yard).width > 96 / scale + edge && inView(yard).height > 52 / scale + edge;
  };

  // Scrolls and pans, as far as they'll go, to put this point of the page in the screen's corner.
  window.lookAt = (x, y) => {
    const mark = document.body.appendChild(document.createElement("div"));
    Object.assign(mark.style, { position: "absolute", left: x + "px", top: y + "px" });
    mark.scrollIntoView({ block: "start", inline: "start" });
    mark.remove();
  };

  window.faults = () => {
    const skip = document.querySelector(".skip");
    const faults = isCutOff(box(skip)) || !takesPress(skip) ? ["Skip can't be seen or pressed"] : [];
    for (const message of messages()) {
      const text = message.firstElementChild.textContent;
      const isSpilling = message.scrollWidth > message.clientWidth;
      if (overlap(box(message), box(skip))) faults.push(text + " covers Skip");
      if (isCutOff(box(message)) || isSpilling) faults.push(text + " is cut off");
      if (!takesPress(message.querySelector("button"))) faults.push(text + " can't be dismissed");
    }
    return faults;
  };
}`;

const pin = (turn) => `Pin ${(turn / 2).toFixed(1)}° right at power 8`;

// Lands four throws, pins three, and tries to pin the fourth.
async function overPin(phone) {
  for (const turn of [26, 24, 22, 20]) {
    await phone.land(turn, 8);
    await phone.click(pin(turn));
  }
}

// Brings something into view, and taps it too late to be half of a double tap.
async function tapOn(phone, target) {
  await phone.reveal(target);
  await sleep(600);
  await phone.tap(await phone.middle(target));
}

async function expectSkipBeside(phone, message) {
  assert.deepEqual(await phone.texts(".toast > span"), [message]);
  assert.deepEqual(await phone.run("faults()"), []);
  await phone.tap(await phone.middle("Skip"));
  assert.deepEqual(await phone.texts(".skip"), []);
}

for (const [width, height] of [[320, 640], [375, 667], [390, 844], [667, 375]]) {
  test(`at ${width} by ${height}, the refusal of a fourth pin leaves Skip clear`, async () => {
    const phone = await openPhone(1, width, height, stillAir + lookout);
    await overPin(phone);
    await tapOn(phone, ".entry:last-child .recall");
    await tapOn(phone, "Throw");
    await expectSkipBeside(phone, "A notebook has only three pins. Unpin one first.");
    assert.deepEqual(await phone.texts(".verdict .eyebrow"), ["Throw 5"]);
    await phone.close();
  });
}

test("the warning that sound couldn't start leaves Skip clear, and Play on hides it", async () => {
  const phone = await openPhone(1, 320, 640, noSound + stillAir + lookout);
  await phone.bringTo(".yard", 0);
  await phone.aim(...drifter);
  await tapOn(phone, "Throw");
  await expectSkipBeside(phone, "Sound couldn’t start.");
  await tapOn(phone, "Play on");
  await phone.until("messages().length === 0");
  await phone.close();
});

test("a message leaves the header's buttons and Next courtyard to be pressed", async () => {
  const phone = await openPhone(1, 320, 640, noSound + stillAir + lookout);
  await phone.aim(...win);
  await phone.click("Throw");
  await tapOn(phone, "Songbook");
  await tapOn(phone, "Close");
  await phone.bringTo(".yard", 0);
  await tapOn(phone, "Skip");
  await tapOn(phone, "Next courtyard");
  assert.deepEqual(await phone.texts(".phrase h2, .toast > span"), [
    "Kumbaya",
    "Sound couldn’t start.",
  ]);
  await phone.close();
});

for (const [width, height] of [[320, 640], [568, 320], [667, 375], [844, 390], [1280, 800]]) {
  test(`at ${width} by ${height}, Skip and each message show at any scroll and zoom`, async () => {
    const phone = await openPhone(1, width, height, noSound + noRoom + stillAir + lookout);
    await overPin(phone);
    await phone.click("Throw");
    const faults = new Set();
    let views = 0;
    for (const [zoom, lefts] of [[1, [0]], [1.3, [0, 0.2]], [3, [0, 0.3, 0.65]]]) {
      await phone.zoom(zoom);
      for (const left of lefts) {
        // This brings back the messages that go by themselves.
        await phone.click(pin(20));
        await phone.until("messages().length === 3 && !messages()[1].getAnimations().length");
        for (let top = 0; top < 500; top += zoom === 1 ? 20 : 70) {
          await phone.run(`lookAt(${left * width}, ${top})`);
          await phone.settle();
          if (!(await phone.run("hasRoomForSkip()"))) continue;
          views++;
          for (const fault of await phone.run("faults()")) faults.add(`at zoom ${zoom}, ${fault}`);
        }
      }
    }

    assert.deepEqual([...faults], []);
    assert.ok(views > 30, `only ${views} views were tried`);
    await phone.close();
  });
}

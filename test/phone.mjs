// Plays the built page in Chromium with fingers, in real time, as on a phone.
import { after } from "node:test";
import { setTimeout as sleep } from "node:timers/promises";
import { launch } from "./chromium.mjs";

const chromium = await launch(process.env.SITE, "");
after(() => chromium.close());

// A target is a control's name, or else a selector.
const find = (target) => `([...document.querySelectorAll("button, input")].find(
  (control) => (control.ariaLabel ?? control.textContent) === ${JSON.stringify(target)},
) ?? document.querySelector(${JSON.stringify(target)}))`;

// Opens a courtyard with nothing saved. `prelude` is a script that runs before the page's own.
export async function openPhone(yard, width, height, prelude = "") {
  const tab = await chromium.open("/icon.svg");
  const screen = { width, height, deviceScaleFactor: 1, mobile: true };
  await tab.send("Emulation.setDeviceMetricsOverride", screen);
  await tab.send("Emulation.setTouchEmulationEnabled", { enabled: true, maxTouchPoints: 5 });
  await tab.send("Page.addScriptToEvaluateOnNewDocument", { source: prelude });
  const origin = await tab.run("location.origin");
  await tab.send("Storage.clearDataForOrigin", { origin, storageTypes: "all" });

  const phone = {
    run: tab.run,
    close: tab.close,
    slow: (rate) => tab.send("Emulation.setCPUThrottlingRate", { rate }),
    zoom: (pageScaleFactor) => tab.send("Emulation.setPageScaleFactor", { pageScaleFactor }),

    // This gives the window a mouse, and scroll bars that take up room.
    async becomeDesktop() {
      await tab.send("Emulation.setTouchEmulationEnabled", { enabled: false });
      await tab.resize(width, height);
    },

    async visit(yard) {
      await tab.send("Page.navigate", { url: `${origin}/?yard=${yard}` });
      await phone.until(`document.querySelector(".yard")`);
    },

    async until(condition) {
      for (let tries = 0; tries < 1200; tries++) {
        if (await tab.run(`Boolean(${condition})`)) return phone.settle();
        await sleep(50);
      }
      throw new Error(`This never came true: ${condition}`);
    },

    // Waits until what has happened so far is on the screen.
    settle: () =>
      tab.run("new Promise((done) => requestAnimationFrame(() => requestAnimationFrame(done)))"),

    texts: (selector) =>
      tab.run(`[...document.querySelectorAll("${selector}")].map((found) => found.textContent)`),

    // Like a touch's position, this is in the page's pixels, from the corner of what's in view.
    box: (target) =>
      tab.run(`{
        const { x, y, width, height } = ${find(target)}.getBoundingClientRect();
        ({ x: x - visualViewport.offsetLeft, y: y - visualViewport.offsetTop, width, height });
      }`),

    async middle(target) {
      const { x, y, width, height } = await phone.box(target);
      return { x: x + width / 2, y: y + height / 2 };
    },

    async scrollTo(y) {
      await tab.run(`scrollTo(0, ${y})`);
      await phone.settle();
    },

    // Scrolls something as near as it will go to this far from the top of the window.
    async bringTo(target, y) {
      await tab.run(`${find(target)}.style.scrollMarginTop = "${y}px";
        ${find(target)}.scrollIntoView()`);
      await phone.settle();
    },

    // Scrolls only as far as it takes to show something.
    async reveal(target) {
      await tab.run(`${find(target)}.scrollIntoView({ block: "nearest" })`);
      await phone.settle();
    },

    async aim(turn, power) {
      for (const [name, value] of [["Direction", turn], ["Power", power]]) {
        await tab.run(`${find(name)}.value = ${value};
          ${find(name)}.dispatchEvent(new Event("input", { bubbles: true }))`);
      }
    },

    // Presses a button without a finger, and so without scrolling to it.
    async click(name) {
      await tab.run(`${find(name)}.click()`);
      await phone.settle();
    },

    // Makes a throw, and skips the wait for it.
    async land(turn, power) {
      await phone.aim(turn, power);
      for (const name of ["Throw", "Skip"]) await phone.click(name);
    },

    // `type` is "touchStart", "touchMove" or "touchEnd", and `at` is the time in milliseconds.
    touch(type, fingers, at = Date.now()) {
      const touchPoints = fingers.map((finger, id) => ({ id, ...finger }));
      return tab.send("Input.dispatchTouchEvent", { type, touchPoints, timestamp: at / 1000 });
    },

    // A press with a "finger" or the "mouse". The page is told that it began at the time `at`.
    async press(pointer, point, at) {
      if (pointer === "finger") {
        await phone.touch("touchStart", [point], at);
        await phone.touch("touchEnd", [], at + 40);
      } else {
        for (const [type, delay] of [["mousePressed", 0], ["mouseReleased", 40]]) {
          const event = { type, ...point, button: "left", clickCount: 1 };
          await tab.send("Input.dispatchMouseEvent", { ...event, timestamp: (at + delay) / 1000 });
        }
      }
      await phone.settle();
    },

    // Puts two fingers 40 px apart around this point, spreads them, and lifts them.
    async pinch({ x, y }, spread) {
      const fingers = (gap, zoom = 1) =>
        [x - gap / 2, x + gap / 2].map((across) => ({ x: across / zoom, y: y / zoom }));
      await phone.touch("touchStart", fingers(40).slice(0, 1));
      await phone.touch("touchStart", fingers(40));
      for (let gap = 50; gap <= spread; gap += 10) {
        await phone.touch("touchMove", fingers(gap, await tab.run("visualViewport.scale")));
        await phone.settle();
      }
      await phone.touch("touchEnd", []);
      await phone.settle();
    },

    // Taps these points 200 ms apart, however late the page takes each one.
    async tap(...points) {
      const start = Date.now();
      for (const [i, point] of points.entries()) {
        await sleep(Math.max(0, start + 200 * i - Date.now()));
        await phone.press("finger", point, start + 200 * i);
      }
    },
  };

  await phone.visit(yard);
  return phone;
}

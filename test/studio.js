// Runs in the tab before the page does, and records what the page plays. Chromium's own Web Audio
// makes the samples, but offline, and time moves only in `wait`, so a slow machine hears the same.
{
  const sampleRate = 48_000;
  const framesPerSecond = 60;
  const longestRecording = 10;

  let pageTime = 0;
  let audio = null;
  let whenFree = null;
  let refusal = null;

  // Like the strictest browsers' contexts, this is asleep until it's resumed, and its clock stands
  // still while it sleeps.
  class StudioContext extends OfflineAudioContext {
    state = "suspended";
    currentTime = 0;

    constructor() {
      if (refusal === "won't open") throw new DOMException("No device.", "NotSupportedError");
      super(2, longestRecording * sampleRate, sampleRate);
      audio = this;
    }

    async resume() {
      await settle();
      await whenFree?.promise;
      if (refusal === "closes") this.become("closed");
      if (this.state === "closed") throw new DOMException("It's closed.", "InvalidStateError");
      if (refusal) throw new DOMException("No sound is allowed.", "NotAllowedError");
      this.become("running");
    }

    become(state) {
      this.state = state;
      this.dispatchEvent(new Event("statechange"));
    }
  }

  window.AudioContext = StudioContext;

  // A sleeping context saves up its tones, and plays them all at once whenever it wakes.
  let hasSavedUpTones = false;
  const { start } = AudioScheduledSourceNode.prototype;
  AudioScheduledSourceNode.prototype.start = function (...times) {
    hasSavedUpTones ||= this.context.state !== "running";
    start.apply(this, times);
  };

  performance.now = () => pageTime;

  const frameRequests = new Map();
  let lastRequest = 0;
  window.cancelAnimationFrame = (id) => frameRequests.delete(id);
  window.requestAnimationFrame = (callback) => {
    frameRequests.set(++lastRequest, callback);
    return lastRequest;
  };

  // Lets the page finish whatever it has queued.
  const settle = () => scheduler.postTask(() => {}, { priority: "background" });

  async function control(name) {
    for (let tries = 0; tries < 3000; tries++) {
      const found = [...document.querySelectorAll("button, input")].find(
        (element) => (element.ariaLabel ?? element.textContent) === name,
      );
      if (found) return found;
      await new Promise((resolve) => setTimeout(resolve, 10));
    }
    throw new Error(`The page has no control named ${name}.`);
  }

  window.studio = {
    async click(name) {
      (await control(name)).click();
      await settle();
    },

    async slide(name, value) {
      const slider = await control(name);
      slider.value = value;
      slider.dispatchEvent(new Event("input", { bubbles: true }));
      await settle();
    },

    async wait(seconds) {
      for (let frame = 0; frame < seconds * framesPerSecond; frame++) {
        pageTime += 1000 / framesPerSecond;
        if (audio?.state === "running") audio.currentTime += 1 / framesPerSecond;
        const callbacks = [...frameRequests.values()];
        frameRequests.clear();
        callbacks.forEach((callback) => callback(pageTime));
        await settle();
      }
    },

    // A phone does this when a call comes in.
    interrupt() {
      audio.state = "suspended";
    },

    // A browser that can't start sound yet leaves `resume` waiting until it can.
    holdSound() {
      whenFree = Promise.withResolvers();
    },

    async freeSound() {
      whenFree.resolve();
      await settle();
    },

    // `how` is "won't resume", "won't open", "closes" or "is missing".
    refuseSound(how) {
      refusal = how;
      if (how === "is missing") delete window.AudioContext;
    },

    allowSound() {
      refusal = null;
      window.AudioContext = StudioContext;
    },

    // A browser may do this when it's told that the site is allowed sound.
    async startSoundUnasked() {
      audio.become("running");
      await settle();
    },

    // Gives the left and right channels' samples, as 32-bit floats in base64.
    async render() {
      if (!audio) throw new Error("The page never asked for sound.");
      if (hasSavedUpTones) throw new Error("The page started a tone while sound was asleep.");
      const buffer = await audio.startRendering();
      const channel = (i) => new Uint8Array(buffer.getChannelData(i).buffer).toBase64();
      return [channel(0), channel(1)];
    },
  };
}

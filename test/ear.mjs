// Picks the notes out of a recording. It knows nothing of how the page makes them.
const sampleRate = 48_000;

const concertPitches = {
  "C": 261.63, "D": 293.66, "E": 329.63, "F": 349.23, "G": 392.0,
  "A": 440.0, "B": 493.88, "C′": 523.25, "D′": 587.33, "E′": 659.26,
};

const samplesIn = (seconds) => Math.round(seconds * sampleRate);
const energy = (samples) => samples.reduce((sum, sample) => sum + sample * sample, 0);
const slopes = (samples) => samples.map((sample, i) => sample - samples[Math.max(i - 1, 0)]);

export const peak = (samples) => samples.reduce((top, next) => Math.max(top, Math.abs(next)), 0);

// A tone is switched off once it has faded by 60 dB. That leaves a step with less treble than this,
// and the lightest graze has more.
const faintestTreble = 1e-6;

// A note starts where the treble jumps well above anything in the twentieth of a second before.
function findStarts(samples) {
  const treble = slopes(slopes(samples));
  const step = samplesIn(0.005);
  const starts = [];
  const levels = [];
  for (let at = 0; at < samples.length; at += step) {
    const level = energy(treble.subarray(at, at + step));
    const isSameAttack = at - step === starts.at(-1);
    const hasJumped = level > faintestTreble && level > 4 * Math.max(0, ...levels.slice(-10));
    if (hasJumped && !isSameAttack) starts.push(at);
    levels.push(level);
  }
  return starts;
}

// How much of this frequency the samples hold, by Goertzel's method.
function strength(samples, hertz) {
  const twiceCosine = 2 * Math.cos((2 * Math.PI * hertz) / sampleRate);
  let last = 0;
  let beforeLast = 0;
  for (let i = 0; i < samples.length; i++) {
    const next = samples[i] + twiceCosine * last - beforeLast;
    beforeLast = last;
    last = next;
  }
  return last * last + beforeLast * beforeLast - twiceCosine * last * beforeLast;
}

const fade = (samples) =>
  samples.map((sample, i) => sample * Math.sin((Math.PI * i) / samples.length) ** 2);

// The amplitude of this note's pitch in the tenth of a second from this time.
export function levelOf(name, samples, seconds) {
  const faded = fade(samples.subarray(samplesIn(seconds), samplesIn(seconds + 0.1)));
  return (4 * Math.sqrt(strength(faded, concertPitches[name]))) / faded.length;
}

// The strongest frequency from 50 Hz to 12,800, to the nearest three cents.
function findPitch(samples) {
  const faded = fade(samples);
  const candidates = Array.from({ length: 8 * 400 }, (_, i) => 50 * 2 ** (i / 400));
  const strengths = candidates.map((hertz) => strength(faded, hertz));
  return candidates[strengths.indexOf(Math.max(...strengths))];
}

// A pitch that isn't within ten cents of a note is named by its frequency.
function nameOf(hertz) {
  const isInTune = (name) => Math.abs(1200 * Math.log2(hertz / concertPitches[name])) < 10;
  return Object.keys(concertPitches).find(isInTune) ?? `${hertz.toFixed(1)} Hz`;
}

// The root mean square of the frequencies in the samples, which doesn't depend on their volume.
function meanFrequency(samples) {
  return (Math.sqrt(energy(slopes(samples)) / energy(samples)) * sampleRate) / (2 * Math.PI);
}

export function findNotes(left, right) {
  const both = left.map((sample, i) => sample + right[i]);
  return findStarts(both).map((start) => {
    const opening = (samples, seconds) => samples.subarray(start, start + samplesIn(seconds));
    const pitch = findPitch(opening(both, 0.25));
    return {
      name: nameOf(pitch),
      seconds: start / sampleRate,
      left: peak(opening(left, 0.05)),
      right: peak(opening(right, 0.05)),
      // This is 1 for a pure tone.
      brightness: meanFrequency(opening(both, 0.05)) / pitch,
    };
  });
}

// The time of the last sample that's louder than this.
export function lastAbove(level, samples) {
  return samples.findLastIndex((sample) => Math.abs(sample) > level) / sampleRate;
}

// Reads the cards back from a recording of the hum.
import assert from "node:assert";

// The dice are loaded, so the masking is known and can be allowed for. `covers` is how heavily the
// gear lies on each pitch at every level, which site/src/loaded_dice.tests works out from the seed.
export const seed = 2713;
const covers = [0.605, 0.209, 0.042, 0.716, 0.525];

export const pitches = ["Coal", "Iron", "Copper", "Silver", "Gold"];
export const hertz = [220, 261.63, 329.63, 392, 493.88];

// The height of one voice's fundamental, which gives every pitch the same A-weighted strength.
const voiceHeights = [0.03327, 0.02839, 0.0234, 0.02053, 0.01758];

// How many seconds it takes for each pitch's masking to drift down and up again.
const periods = [3.1, 3.8, 4.5, 5.2, 5.9];

// The height of the sine wave at this frequency, by a Fourier sum.
export function heightAt(samples, rate, frequency) {
  let [x, y] = [0, 0];
  samples.forEach((sample, i) => {
    x += sample * Math.cos((2 * Math.PI * frequency * i) / rate);
    y += sample * Math.sin((2 * Math.PI * frequency * i) / rate);
  });
  return (2 * Math.hypot(x, y)) / samples.length;
}

// Each pitch is measured over whole periods, so that its drift averages out.
function voicesIn({ rate, left }, din) {
  return periods.map((period, i) => {
    const seconds = period * Math.floor((left.length / rate + 0.01) / period);
    const strength = (1 - din * (0.85 * covers[i] + 0.15 / 2)) / (1 - din / 2);

    // The singers' sway and vibrato leave 0.963 of a voice on its pitch, and the volume is at 85%.
    const oneVoice = voiceHeights[i] * 0.963 * 0.85 ** 2;
    return heightAt(left.slice(0, seconds * rate), rate, hertz[i]) / (oneVoice * strength);
  });
}

export function checkHum(name, recording, din, cards) {
  const counts = pitches.map((pitch) => cards.filter((card) => card === pitch).length);
  const voices = voicesIn(recording, din);
  console.log(`${name}: ${counts.join(" ")} in play, heard as ${voices.map((it) => it.toFixed(2)).join(" ")}`);
  assert.deepEqual(voices.map(Math.round), counts, `${name} doesn't match its cards`);
  assert(recording.left.every((sample, i) => sample === recording.right[i]), `${name} isn't the same in both ears`);
}

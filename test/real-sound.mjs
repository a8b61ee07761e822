#!/usr/bin/env node
// The page tests use a fake speaker. This plays the built site in Chromium, records what reaches
// the real one, and reads the cards back from it exactly.
import assert from "node:assert";
import { peak, withChromium } from "./chromium.mjs";

// The dice are loaded, so the masking is known and can be allowed for. `covers` is how heavily the
// gear lies on each pitch at every level, which site/src/loaded_dice.tests works out from the seed.
const seed = 2713;
const covers = [0.605, 0.209, 0.042, 0.716, 0.525];

const pitches = ["Coal", "Iron", "Copper", "Silver", "Gold"];
const hertz = [220, 261.63, 329.63, 392, 493.88];

// The height of one voice's fundamental, which gives every pitch the same A-weighted strength.
const voiceHeights = [0.03327, 0.02839, 0.0234, 0.02053, 0.01758];

// How many seconds it takes for each pitch's masking to drift down and up again.
const periods = [3.1, 3.8, 4.5, 5.2, 5.9];

// This runs in the page.
async function playAndRecord({ find, listen, press, texts, tick, tickUntil, until }) {
  const { left, cut, isSound, record, silence } = listen();
  const setVisibility = (state) => {
    Object.defineProperty(document, "visibilityState", { value: state, configurable: true });
    Object.defineProperty(document, "hidden", { value: state === "hidden", configurable: true });
    document.dispatchEvent(new Event("visibilitychange", { bubbles: true }));
  };

  // The page's clock stands still during each note, so that it's recorded from silence to silence.
  const recordSinging = async () => {
    const notes = [];
    await tickUntil(() => find(".challenging"));
    await record(0); // This waits for the bell to begin.
    while (!find(".aside")) {
      await silence();
      const [from, last] = [left.length, find(".sounding")];
      await tick();
      if ([null, last].includes(find(".sounding"))) continue;
      await until(() => left.slice(from).some(isSound));
      await silence();
      const start = from + left.slice(from).findIndex(isSound);
      notes.push({ cuedAt: performance.now() / 1000, ...cut(start, left.findLastIndex(isSound)) });
    }
    return notes;
  };

  await press("Start the ride");
  await until(() => left.some(isSound));
  setVisibility("hidden");
  const hidden = await record(0.5);
  setVisibility("visible");

  // A wild claim loses each round at once, so you open the next one too.
  const levels = {};
  const hearsWholeHum = () => texts(".hearing")[0] === "You hear the whole hum";
  for (let number = 1; number <= 9; number++) {
    const level = (levels[number] = {});
    await tickUntil(hearsWholeHum);
    if (number === 5) {
      await press("Hush 1 penny");
      level.hushed = await record(6.2);
      await tickUntil(hearsWholeHum);
    }

    if ([1, 5, 9].includes(number)) level.hum = await record(6.2);
    await press("8 Gold");
    await press("Claim 8 Gold");
    if (number === 9) level.notes = await recordSinging();
    await tickUntil(() => find(".aside"));
    level.hands = { You: texts(".own .face") };
    for (const name of ["Bryn", "Mags", "Jory"]) level.hands[name] = texts(`[aria-label=${name}] .face`);
    await press("Ride on");
  }
  return { hidden, levels, alerts: texts("[role=alert]") };
}

// The height of the sine wave at this frequency, by a Fourier sum.
function heightAt(samples, rate, frequency) {
  let [x, y] = [0, 0];
  samples.forEach((sample, i) => {
    x += sample * Math.cos((2 * Math.PI * frequency * i) / rate);
    y += sample * Math.sin((2 * Math.PI * frequency * i) / rate);
  });
  return (2 * Math.hypot(x, y)) / samples.length;
}

// Each pitch is measured over whole periods, so that its drift averages out.
function voicesIn({ rate, left }, din) {
  return periods.map((period, i) => {
    const seconds = period * Math.floor((left.length / rate + 0.01) / period);
    const strength = (1 - din * (0.85 * covers[i] + 0.15 / 2)) / (1 - din / 2);

    // The singers' sway and vibrato leave 0.963 of a voice on its pitch, and the volume is at 85%.
    const oneVoice = voiceHeights[i] * 0.963 * 0.85 ** 2;
    return heightAt(left.slice(0, seconds * rate), rate, hertz[i]) / (oneVoice * strength);
  });
}

function checkHum(name, recording, din, cards) {
  const counts = pitches.map((pitch) => cards.filter((card) => card === pitch).length);
  const voices = voicesIn(recording, din);
  console.log(`${name}: ${counts.join(" ")} in play, heard as ${voices.map((it) => it.toFixed(2)).join(" ")}`);
  assert.deepEqual(voices.map(Math.round), counts, `${name} doesn't match its cards`);
  assert(recording.left.every((sample, i) => sample === recording.right[i]), `${name} isn't the same in both ears`);
}

function describeNote({ rate, left, right }) {
  const heights = hertz.map((frequency) => heightAt(left, rate, frequency));
  const sounding = pitches.filter((_, i) => heights[i] > 0.05 * Math.max(...heights));
  const tilt = peak(right) / peak(left);
  return `${sounding.join(" and ")} from ${tilt < 0.5 ? "the left" : tilt > 2 ? "the right" : "the middle"}`;
}

// On the top level Jory is on your left, so he challenges, and sings first.
function checkSinging({ notes, hands }) {
  const places = { Jory: "the left", Bryn: "the middle", Mags: "the right", You: "the middle" };
  const cards = Object.entries(places).flatMap(([name, place]) => hands[name].map((card) => `${card} from ${place}`));
  assert.equal(cards.length, 20);
  assert.deepEqual(notes.map(describeNote), cards, "the showdown should sing each card alone, hand by hand");

  for (let i = 1; i < notes.length; i++) {
    const rest = notes[i].cuedAt - notes[i - 1].cuedAt - notes[i - 1].left.length / notes[i - 1].rate;
    assert(rest > 0, "a note should end before the next begins");
    assert.equal(rest > 0.4, i % 5 === 0, "there should be a pause between hands, and only there");
  }
}

await withChromium(async (visit) => {
  const { hidden, levels, alerts } = await visit(playAndRecord, { seed });
  const inPlay = (number) => Object.values(levels[number].hands).flat();
  assert.deepEqual(alerts, [], "the page shouldn't say that it has no sound");
  assert(peak(hidden.left) < 1e-4, "a hidden tab should be silent");
  checkHum("The first level", levels[1].hum, 0.48, inPlay(1));
  const { Bryn, Mags, Jory } = levels[5].hands;
  checkHum("A hush on the fifth level", levels[5].hushed, 0.56, [...Bryn, ...Mags, ...Jory]);
  checkHum("The hum after that hush", levels[5].hum, 0.56, inPlay(5));
  checkHum("The top level", levels[9].hum, 0.64, inPlay(9));
  checkSinging(levels[9]);
});

#!/usr/bin/env node
// The page tests use a fake speaker. This plays the built site in Chromium, records what reaches
// the real one, and reads the cards back from it exactly.
import assert from "node:assert";
import { withChromium } from "./helpers/chromium.mjs";
import { checkHum, heightAt, hertz, pitches, seed } from "./helpers/hum.mjs";
import { peak } from "./helpers/listen.mjs";

// This runs in the page. It rides up to `level`, and records the `parts` that it's asked for there.
async function playAndRecord(player, level, parts) {
  const { find, hearsWholeHum, listen, overreach, press, texts, throwRounds, tick, tickUntil, until } = player;
  const { left, cut, isSound, record, silence } = listen();
  const setVisibility = (state) => {
    Object.defineProperty(document, "visibilityState", { value: state, configurable: true });
    Object.defineProperty(document, "hidden", { value: state === "hidden", configurable: true });
    document.dispatchEvent(new Event("visibilitychange", { bubbles: true }));
  };

  // The page's clock stands still during each note, so that it's recorded from silence to silence.
  const recordSinging = async () => {
    const notes = [];
    await record(0); // This waits for the bell to begin.
    while (!find(".aside")) {
      await silence();
      const [from, last] = [left.length, find(".sounding")];
      await tick();
      if ([null, last].includes(find(".sounding"))) continue;
      await until(() => left.slice(from).some(isSound));
      await silence();
      const start = from + left.slice(from).findIndex(isSound);
      notes.push({ cuedAt: performance.now() / 1000, ...cut(start, left.findLastIndex(isSound)) });
    }
    return notes;
  };

  const heard = {};
  await press("Start the ride");

  // Nobody looks at these pages, and painting them would take most of a slow machine's time.
  document.body.style.display = "none";
  await until(() => left.some(isSound));
  if (parts.includes("hidden")) {
    setVisibility("hidden");
    heard.hidden = await record(0.5);
    setVisibility("visible");
  }

  await throwRounds(level - 1);
  await tickUntil(hearsWholeHum);
  if (parts.includes("hushed")) {
    await press("Hush 1 penny");
    heard.hushed = await record(6.2);
    await tickUntil(hearsWholeHum);
  }

  if (parts.includes("hum")) heard.hum = await record(6.2);
  await overreach();
  await tickUntil(() => find(".challenging"));
  if (parts.includes("notes")) heard.notes = await recordSinging();
  await tickUntil(() => find(".aside"));
  const hands = { You: texts(".own .face") };
  for (const name of ["Bryn", "Mags", "Jory"]) hands[name] = texts(`[aria-label=${name}] .face`);
  await press("Ride on");
  return { ...heard, hands, alerts: texts("[role=alert]") };
}

// This runs in the page. It answers a deal on the top level, and records the `parts` that it's asked for.
async function practiseAndRecord({ chooseLevel, hearsWholeHum, listen, press, texts, tickUntil, until }, parts) {
  const { left, isSound, record } = listen();
  const heard = {};
  await chooseLevel(9);
  await press("Practise");
  document.body.style.display = "none";
  await until(() => left.some(isSound));
  await tickUntil(hearsWholeHum);
  if (parts.includes("hum")) heard.hum = await record(6.2);
  await press("Answer", "Skip the singing", "Listen again");
  if (parts.includes("again")) heard.again = await record(6.2);
  await press("Stop the gear");
  if (parts.includes("stopped")) heard.stopped = await record(6.2);
  return { ...heard, cards: texts(".face") };
}

function describeNote({ rate, left, right }) {
  const heights = hertz.map((frequency) => heightAt(left, rate, frequency));
  const sounding = pitches.filter((_, i) => heights[i] > 0.05 * Math.max(...heights));
  const tilt = peak(right) / peak(left);
  return `${sounding.join(" and ")} from ${tilt < 0.5 ? "the left" : tilt > 2 ? "the right" : "the middle"}`;
}

// On the top level Jory is on your left, so he challenges, and sings first.
function checkSinging({ notes, hands }) {
  const places = { Jory: "the left", Bryn: "the middle", Mags: "the right", You: "the middle" };
  const cards = Object.entries(places).flatMap(([name, place]) => hands[name].map((card) => `${card} from ${place}`));
  assert.equal(cards.length, 20);
  assert.deepEqual(notes.map(describeNote), cards, "the showdown should sing each card alone, hand by hand");

  for (let i = 1; i < notes.length; i++) {
    const rest = notes[i].cuedAt - notes[i - 1].cuedAt - notes[i - 1].left.length / notes[i - 1].rate;
    assert(rest > 0, "a note should end before the next begins");
    assert.equal(rest > 0.4, i % 5 === 0, "there should be a pause between hands, and only there");
  }
}

await withChromium(async ({ visit }) => {
  // Sound can only be recorded as fast as it plays, so the rides are made side by side.
  const ride = (level, parts) => visit({ seed }, playAndRecord, level, parts);
  const rides = await Promise.all([ride(1, ["hidden", "hum"]), ride(5, ["hushed", "hum"]), ride(9, ["hum"]), ride(9, ["notes"])]);
  const [first, fifth, top, singing] = rides;
  const inPlay = ({ hands }) => Object.values(hands).flat();
  assert.deepEqual(rides.flatMap((it) => it.alerts), [], "the page shouldn't say that it has no sound");
  assert(peak(first.hidden.left) < 1e-4, "a hidden tab should be silent");
  checkHum("The first level", first.hum, 0.48, inPlay(first));
  const { Bryn, Mags, Jory } = fifth.hands;
  checkHum("A hush on the fifth level", fifth.hushed, 0.56, [...Bryn, ...Mags, ...Jory]);
  checkHum("The hum after that hush", fifth.hum, 0.56, inPlay(fifth));
  checkHum("The top level", top.hum, 0.64, inPlay(top));
  checkSinging(singing);

  const practise = (part) => visit({ seed }, practiseAndRecord, [part]);
  const [guessing, again, stopped] = await Promise.all(["hum", "again", "stopped"].map(practise));
  checkHum("A practice on the top level", guessing.hum, 0.64, guessing.cards);
  checkHum("That deal again", again.again, 0.64, again.cards);
  checkHum("That deal with the gear stopped", stopped.stopped, 0, stopped.cards);
});

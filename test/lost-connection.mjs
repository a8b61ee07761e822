#!/usr/bin/env node
// The page fetches its synthesizer at the first press. If the connection is down then, the sound has
// to come with the first press after it's back.
import assert from "node:assert";
import { withChromium } from "./helpers/chromium.mjs";
import { checkHum, seed } from "./helpers/hum.mjs";

// This runs in the page.
async function startOffline({ find, hearsWholeHum, listen, overreach, press, texts, tickUntil, until }, extraPresses) {
  const { left, isSound, record } = listen();
  const place = () => texts(".own .face, .purse, .narrator");
  await until(() => find(".start-ride"));
  await fetch("/network/down");
  await press("Start the ride");
  await until(() => find(".warning"));
  for (let i = 0; i < extraPresses; i++) await press("Sweep");
  const before = place();

  await fetch("/network/up");
  await press("Sweep");
  await until(() => left.some(isSound));
  await tickUntil(hearsWholeHum);
  const [after, alerts, hum] = [place(), texts("[role=alert]"), await record(6.2)];

  await overreach();
  await tickUntil(() => find(".aside"));
  return { before, after, alerts, hum, cards: texts(".face") };
}

// This runs in the page. It presses once in each state of the `outage`, and once when that's over.
// Only then do the requests that have stalled fail.
async function sitOutOutage({ find, listen, press, texts, until }, outage) {
  const { left, isSound, outputs } = listen();
  const pause = (end = Date.now() + 150) => until(() => Date.now() > end);
  await until(() => find(".start-ride"));
  for (const [i, state] of [...outage, "up"].entries()) {
    await fetch(`/network/${state}`);
    await press(i === 0 ? "Start the ride" : "Sweep");
    await pause();
  }

  await fetch("/network/timeout");
  await until(() => left.some(isSound));
  await press("Sweep");
  await pause();
  return { hums: outputs.length, alerts: texts("[role=alert]"), hasVolume: !!find(".volume") };
}

const outagesOf = (presses) => (presses === 0 ? [[]] : outagesOf(presses - 1).flatMap((it) => [[...it, "down"], [...it, "stalled"]]));

await withChromium(async ({ visit }) => {
  for (const extraPresses of [0, 3]) {
    const { before, after, alerts, hum, cards } = await visit({ seed }, startOffline, extraPresses);
    assert.deepEqual(alerts, []);
    assert.deepEqual(after, before, "your hand, the purses and the turn should be as they were");
    assert.equal(cards.length, 8);
    checkHum(`The hum that came late, after ${extraPresses} more presses`, hum, 0.48, cards);
  }

  for (const outage of [1, 2, 3].flatMap(outagesOf)) {
    console.log(`Pressing while the network is ${outage.join(", ")}`);
    const found = await visit({ seed }, sitOutOutage, outage);
    assert.deepEqual(found, { hums: 1, alerts: [], hasVolume: true });
  }
});

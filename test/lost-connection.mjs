#!/usr/bin/env node
// The page fetches its synthesizer at the first press. If the connection is down then, the sound has
// to come with the first press after it's back.
import assert from "node:assert";
import { withChromium } from "./chromium.mjs";
import { checkHum, seed } from "./hum.mjs";

// This runs in the page.
async function startOffline({ find, listen, press, texts, tickUntil, until }) {
  const { left, isSound, record } = listen();
  const place = () => texts(".own .face, .purse, .narrator");
  await until(() => find(".start-ride"));
  await fetch("/network/down");
  await press("Start the ride");
  await until(() => find(".warning"));
  for (let i = 0; i < extraPresses; i++) await press("Sweep");
  const before = place();

  await fetch("/network/up");
  await press("Sweep");
  await until(() => left.some(isSound));
  await tickUntil(() => texts(".hearing")[0] === "You hear the whole hum");
  const [after, alerts, hum] = [place(), texts("[role=alert]"), await record(6.2)];

  for (const label of ["8 Gold", "Claim 8 Gold"]) await press(label);
  await tickUntil(() => find(".aside"));
  return { before, after, alerts, hum, cards: texts(".face") };
}

await withChromium(async (visit) => {
  for (const extraPresses of [0, 3]) {
    const { before, after, alerts, hum, cards } = await visit(startOffline, { seed, prelude: `extraPresses = ${extraPresses}` });
    assert.deepEqual(alerts, []);
    assert.deepEqual(after, before, "your hand, the purses and the turn should be as they were");
    assert.equal(cards.length, 8);
    checkHum(`The hum that came late, after ${extraPresses} more presses`, hum, 0.48, cards);
  }
});

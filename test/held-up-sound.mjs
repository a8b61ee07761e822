#!/usr/bin/env node
// The game goes on while its sound is held up. What was missed must stay missed, since it would
// otherwise all be played at once when the sound came back.
import assert from "node:assert";
import { peak, withChromium } from "./chromium.mjs";

// This runs in the page. It suspends the sound, as a phone call does, and returns what ends the call.
async function interrupt({ press, until }, left) {
  let context;
  const resume = AudioContext.prototype.resume;
  AudioContext.prototype.resume = function () {
    if (context) return Promise.reject(new DOMException("", "InvalidStateError"));
    context = this;
    return resume.call(this);
  };
  await press("Wakeful");
  await until(() => left.length > 0);
  await context.suspend();
  return () => (AudioContext.prototype.resume = resume);
}

// This runs in the page.
async function missShowdown({ find, listen, press, tickUntil, until }) {
  const { left, isSound, record } = listen();
  const release = await holdUp(player, left);
  for (const label of ["Start the ride", "Hush 1 penny", "8 Gold", "Claim 8 Gold"]) await press(label);
  await tickUntil(() => find(".aside"));

  // Any press asks for the sound again.
  release();
  await press("Picture");
  await until(() => left.length > 0);
  await record(0);
  const onReturn = [...left];

  await press("Ride on");
  await until(() => left.slice(onReturn.length).some(isSound));
  return onReturn;
}

await withChromium(async (visit) => {
  const onReturn = await visit(missShowdown, { seed: 2713, prelude: `holdUp = ${interrupt}` });
  assert.equal(peak(onReturn), 0, "what was missed in an interruption was played late");
});

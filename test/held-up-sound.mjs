#!/usr/bin/env node
// The game goes on while its sound is held up. What was missed must stay missed, since it would
// otherwise all be played at once when the sound came back.
import assert from "node:assert";
import { withChromium } from "./helpers/chromium.mjs";
import { seed } from "./helpers/hum.mjs";
import { peak } from "./helpers/listen.mjs";

// This runs in the page. It suspends the sound, as a phone call does, and returns what ends the call.
async function interrupt({ press, until }, left) {
  let context;
  const resume = AudioContext.prototype.resume;
  AudioContext.prototype.resume = function () {
    if (context) return Promise.reject(new DOMException("", "InvalidStateError"));
    context = this;
    return resume.call(this);
  };
  await press("Wakeful");
  await until(() => left.length > 0);
  await context.suspend();
  return () => (AudioContext.prototype.resume = resume);
}

// This runs in the page. It keeps the audio thread's script from loading, and returns what lets it.
async function delayLoading({ press, until }) {
  let release;
  const addModule = AudioWorklet.prototype.addModule;
  AudioWorklet.prototype.addModule = async function (...args) {
    AudioWorklet.prototype.addModule = addModule;
    await new Promise((done) => (release = done));
    return addModule.apply(this, args);
  };
  await press("Wakeful");
  await until(() => release);
  return release;
}

// This runs in the page. It drops the connection, and returns what brings it back.
async function dropConnection({ find, press, until }) {
  await until(() => find(".start-ride"));
  await fetch("/network/down");
  await press("Wakeful");
  await until(() => find(".warning"));
  return () => fetch("/network/up");
}

// This runs in the page. Its clock stands still while the sound comes back, so nothing new is cued.
async function missShowdown(player, holdUp, moment) {
  const { find, listen, overreach, press, tickUntil, until } = player;
  const { left, isSound, record } = listen();
  const release = await holdUp(player, left);
  await press("Start the ride", "Hush 1 penny");
  await overreach();
  await tickUntil(() => find(moment));

  // Any press asks for the sound again.
  await release();
  await press("How to play", "Close");
  await until(() => left.length > 0);
  await record(0);
  const onReturn = [...left];

  // Whatever comes next has to be heard.
  await press(find(".aside") ? "Ride on" : "Skip the singing");
  await until(() => left.slice(onReturn.length).some(isSound));
  return onReturn;
}

const holdUps = { "an interruption": interrupt, "a slow download": delayLoading, "a lost connection": dropConnection };
const moments = { "the challenge": ".challenging", "your own hand": ".own .sounding", "the verdict": ".aside" };

await withChromium(async ({ visit }) => {
  const late = [];
  for (const [cause, holdUp] of Object.entries(holdUps)) {
    for (const [name, moment] of Object.entries(moments)) {
      const loudest = peak(await visit({ seed }, missShowdown, holdUp, moment));
      if (loudest > 0) late.push(`${cause} until ${name}: a peak of ${loudest.toFixed(2)}`);
    }
  }
  assert.deepEqual(late, [], "what was missed was played late");
});

#!/usr/bin/env node
// A ride has to outlast a browser that's killed, and be playable in one that allows no storage.
import assert from "node:assert";
import { withChromium } from "./helpers/chromium.mjs";

// This runs in the page. It loses rounds with a wild claim, and returns what's shown then.
async function loseRounds({ find, press, texts, tickUntil }) {
  await press("Start the ride");
  for (let round = 0; round < rounds; round++) {
    for (const label of ["8 Gold", "Claim 8 Gold"]) await press(label);
    await tickUntil(() => find(".skip"));
    for (const label of ["Skip the singing", "Ride on"]) await press(label);
  }

  // This waits for any writes that the page has begun, since a later transaction queues behind them.
  const done = (request) => new Promise((resolve) => (request.onsuccess = request.oncomplete = resolve));
  for (const { name } of await indexedDB.databases()) {
    const database = (await done(indexedDB.open(name))).target.result;
    await done(database.transaction(database.objectStoreNames, "readwrite"));
  }
  return { shown: texts(".depth p, .face, .purse"), alerts: texts("[role=alert], dialog") };
}

// This runs in the page.
async function carryOn({ find, listen, press, texts, until }) {
  const { left, isSound } = listen();
  await until(() => find(".carry-on:focus"));
  await press("Carry on level 9, 0 pence");
  await until(() => left.some(isSound));
  return texts(".depth p, .face, .purse");
}

const noStorage = `
  const refuse = () => { throw new DOMException("", "SecurityError"); };
  for (const name of ["localStorage", "sessionStorage"]) Object.defineProperty(window, name, { get: refuse });
  indexedDB.open = refuse;
  indexedDB.databases = async () => [];`;

await withChromium(async ({ visit, crash }) => {
  const { shown } = await visit(loseRounds, { seed: 2713, prelude: "rounds = 8", isLasting: true });

  // A page's last write may be queued behind those. Ordinary storage would take far longer than this.
  await new Promise((done) => setTimeout(done, 2000));
  await crash();

  // Other dice would deal other cards.
  assert.deepEqual(await visit(carryOn, { seed: 114, isLasting: true }), shown);
  console.log(`Carried on after a crash: ${shown.join(", ")}`);

  const unkept = await visit(loseRounds, { seed: 2713, prelude: `rounds = 8; ${noStorage}` });
  assert.deepEqual(unkept, { shown, alerts: [] });
});

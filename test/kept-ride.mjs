#!/usr/bin/env node
// A ride has to outlast a browser that's killed, and be playable in one that allows no storage.
import assert from "node:assert";
import { withChromium } from "./helpers/chromium.mjs";
import { seed } from "./helpers/hum.mjs";

// This runs in the page. It loses every round below the top level, and returns what's shown there.
async function rideToTop({ press, texts, throwRounds }) {
  await press("Start the ride");
  await throwRounds(8);

  // This waits for any writes that the page has begun, since a later transaction queues behind them.
  const done = (request) => new Promise((resolve) => (request.onsuccess = request.oncomplete = resolve));
  for (const { name } of await indexedDB.databases()) {
    const database = (await done(indexedDB.open(name))).target.result;
    await done(database.transaction(database.objectStoreNames, "readwrite"));
  }
  return { shown: texts(".depth p, .face, .purse"), alerts: texts("[role=alert], dialog") };
}

// This runs in the page.
async function carryOn({ find, listen, press, texts, until }) {
  const { left, isSound } = listen();
  await until(() => find(".carry-on:focus"));
  await press("Carry on level 9, 0 pence");
  await until(() => left.some(isSound));
  return texts(".depth p, .face, .purse");
}

// This runs in the page, before the page's own code.
function refuseStorage() {
  const refuse = () => { throw new DOMException("", "SecurityError"); };
  for (const name of ["localStorage", "sessionStorage"]) Object.defineProperty(window, name, { get: refuse });
  indexedDB.open = refuse;
  indexedDB.databases = async () => [];
}

await withChromium(async ({ visit, crash }) => {
  const { shown } = await visit({ seed, isLasting: true }, rideToTop);

  // A page's last write may be queued behind those. Ordinary storage would take far longer than this.
  await new Promise((done) => setTimeout(done, 2000));
  await crash();

  // Other dice would deal other cards.
  assert.deepEqual(await visit({ seed: 114, isLasting: true }, carryOn), shown);
  console.log(`Carried on after a crash: ${shown.join(", ")}`);

  const unkept = await visit({ seed, beforeLoad: refuseStorage }, rideToTop);
  assert.deepEqual(unkept, { shown, alerts: [] });
});

#!/usr/bin/env node
// Where the browser won't give the page sound, it has to say so, and be playable by its picture.
import assert from "node:assert";
import { insecureHost, withChromium } from "./helpers/chromium.mjs";
import { seed } from "./helpers/hum.mjs";

// This runs in the page.
async function playByPicture({ find, overreach, press, texts, tickUntil, until }) {
  await press("Start the ride");
  await until(() => find(".warning"));

  // The notice mustn't blink as the page tries again.
  const notice = find(".warning");
  for (let i = 0; i < 3; i++) await press("Sweep");
  await press("Picture");
  await tickUntil(() => performance.now() > 5000);
  const flames = [...document.querySelectorAll(".flame .halo")].map((it) => Number(it.getAttribute("ry")));

  await overreach();
  await tickUntil(() => find(".aside"));
  return { flames, hasStayed: notice.isConnected, alerts: texts("[role=alert]"), hasVolume: !!find(".volume"), said: texts(".narrator p") };
}

// This runs in the page. It returns the whole page's size, before and after the singing.
async function measurePractice({ chooseLevel, find, press, until }) {
  const size = () => ({ width: find("html").scrollWidth, height: find("html").scrollHeight });
  await chooseLevel(9);
  await press("Practise");
  await until(() => find(".warning"));
  const before = size();
  await press("Answer", "Skip the singing");
  return [before, size()];
}

const browsers = {
  "on a site with no https": { host: insecureHost },
  "with no Web Audio": { beforeLoad: () => delete window.AudioContext },
  "when the audio thread's script can't be loaded": {
    beforeLoad: () => (AudioWorklet.prototype.addModule = () => Promise.reject(new DOMException("", "AbortError"))),
  },
};

await withChromium(async ({ visit }) => {
  for (const [name, browser] of Object.entries(browsers)) {
    // This seed deals five Coal, a Copper and two Gold.
    const { flames, hasStayed, alerts, hasVolume, said } = await visit({ seed, ...browser }, playByPicture);
    console.log(`Played ${name}, with flames of ${flames.map((it) => it.toFixed(1)).join(" ")}`);
    assert.deepEqual(alerts, ["No sound here. Try the picture."]);
    assert(hasStayed, "the notice should be there throughout");
    assert(!hasVolume, "the notice should take the volume's place");
    assert.equal(flames.length, 5);
    assert(flames[0] > flames[4] && flames[4] > flames[1], "the flames should follow the cards");
    assert.deepEqual(said, ["There are 2 Gold, so the claim of 8 falls.", "You pay Bryn 3 pence."]);
  }

  for (const phone of [{ width: 375, height: 667 }, { width: 844, height: 390 }]) {
    const sizes = await visit({ seed, host: insecureHost, phone }, measurePractice);
    assert.deepEqual(sizes, [phone, phone], "the notice shouldn't make a phone scroll");
  }
});

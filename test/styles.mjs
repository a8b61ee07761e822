#!/usr/bin/env node
// Checks what only the computed styles show: which cards are dimmed, and which layout a screen gets.
import assert from "node:assert";
import { withChromium } from "./helpers/chromium.mjs";
import { seed } from "./helpers/hum.mjs";

// This runs in the page. It returns each card and its opacity, once they've stopped fading.
async function lookAtCards() {
  const cards = [...document.querySelectorAll(".face")];
  await Promise.allSettled(cards.flatMap((card) => card.getAnimations()).map((it) => it.finished));
  return cards.map((card) => `${card.textContent} ${getComputedStyle(card).opacity}`).sort();
}

// This runs in the page.
function describeLayout({ find, isUnseen }) {
  const [cage, board] = [".cage", ".board"].map((selector) => find(selector).getBoundingClientRect());
  const describe = (element) => `${element.textContent} is ${!element.checkVisibility() ? "gone" : isUnseen(element) ? "unseen" : "shown"}`;
  return {
    title: describe(find("h1")),
    level: describe(find(".depth b")),
    board: board.left >= cage.right ? "beside" : board.top >= cage.bottom ? "below" : "overlapping",
  };
}

async function checkDimming(open) {
  // This seed deals five Coal, a Copper and two Gold.
  const dealt = (others, gold) => [...Array(5).fill(`Coal ${others}`), `Copper ${others}`, `Gold ${gold}`, `Gold ${gold}`];

  const ride = await open({ seed });
  await ride.run(async ({ find, overreach, press, tickUntil }) => {
    await press("Start the ride");
    await overreach();
    await tickUntil(() => find(".aside"));
  });
  assert.deepEqual(await ride.run(lookAtCards), dealt(0.5, 1), "a verdict should dim all but the pitch that was claimed");

  const practice = await open({ seed });
  await practice.run(({ press }) => press("Practise", "Answer", "Skip the singing"));
  assert.deepEqual(await practice.run(lookAtCards), dealt(1, 1), "a practice's result should dim no card");
}

const layouts = [
  { width: 375, height: 667, title: "shown", board: "below" },
  { width: 844, height: 390, title: "shown", board: "beside" },
  { width: 375, height: 553, title: "unseen", board: "below" },
  { width: 320, height: 568, title: "unseen", board: "below" },
  { width: 568, height: 320, title: "unseen", board: "beside" },
  { width: 820, height: 899, title: "shown", board: "beside" },
  { width: 820, height: 900, title: "shown", board: "below" },
];

async function checkLayouts(open) {
  const page = await open({ seed, phone: { width: 375, height: 667 } });
  await page.run(({ press }) => press("Start the ride"));
  for (const { width, height, title, board } of layouts) {
    await page.resize({ width, height });
    const expected = { title: `Cards in the Dark is ${title}`, level: "The Sump is shown", board };
    assert.deepEqual({ width, height, ...(await page.run(describeLayout)) }, { width, height, ...expected });
  }
}

await withChromium(async ({ open }) => {
  await checkDimming(open);
  await checkLayouts(open);
});

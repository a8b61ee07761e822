#!/usr/bin/env node
// Plays the same round, and the same practice, on several deals that differ only in what's hidden
// from you. Until the first card is sung, the whole document has to be the same in all of them, and
// change at the same times.
import assert from "node:assert";
import { withChromium } from "./helpers/chromium.mjs";

// site/src/loaded_dice.tests finds these, and gives the new ones if the deal or the rivals change.
const lookalikeSeeds = [114, 1409, 2109, 2142, 5162, 7095, 13837];

// This runs in the page.
async function watchRound({ find, hearsWholeHum, press, texts, tick, tickUntil }, isPractice) {
  const looks = [];
  let last;
  const look = () => {
    const html = document.documentElement.outerHTML;
    if (html !== last) looks.push(`<!-- ${performance.now()} ms -->${html}`);
    last = html;
  };
  const pressEach = async (...labels) => {
    for (const label of labels) {
      await press(label);
      look();
    }
  };
  const watchUntil = async (condition) => {
    for (await tick(); !condition(); await tick()) look();
  };

  if (isPractice) {
    await pressEach("Practise");
    await watchUntil(hearsWholeHum);
    await pressEach("Lean toward Iron", "Lean toward Iron", "Hush", "3 Silver", "4 Gold", "Compare 4 Gold");
    await watchUntil(hearsWholeHum);
    await pressEach("Answer");
    await watchUntil(() => find(".sounding"));
    await tickUntil(() => find(".score"));
    return { looks, cards: texts(".rival .face").join(" "), verdict: texts(".score")[0] };
  }

  await pressEach("Start the ride");
  await watchUntil(hearsWholeHum);
  await pressEach("Lean toward Iron", "Hush 1 penny", "3 Silver", "1 Coal", "Claim 1 Coal");
  await watchUntil(() => find(".narrator.yours"));
  look();

  const standing = find(".rung.standing").ariaLabel;
  await pressEach(`Compare ${standing}`);
  await watchUntil(hearsWholeHum);
  await pressEach(`Challenge ${standing}`);
  await watchUntil(() => find(".sounding"));

  await tickUntil(() => find(".aside"));
  return { looks, cards: texts(".rival .face").join(" "), verdict: texts(".narrator p")[0] };
}

// With the same dice, a practice on the first level has the same cards as a ride's first round.
async function compareDeals(visit, isPractice) {
  const rounds = [];
  for (const seed of lookalikeSeeds) rounds.push(await visit({ seed }, watchRound, isPractice));

  const tags = (round) => round.looks.flatMap((look) => look.split(/(?=<)/));
  const first = tags(rounds[0]);
  for (const round of rounds) {
    console.log(`${round.looks.length} looks, and then ${round.cards}. ${round.verdict}`);
    tags(round).forEach((tag, i) => assert.equal(tag, first[i], `the page gives away ${tag}, against ${first[i]}`));
    assert.equal(round.looks.length, rounds[0].looks.length);
  }

  // The comparison would show nothing if the dice weren't loaded, and the deals were all the same.
  assert.equal(new Set(rounds.map((round) => round.cards)).size, rounds.length);
  return rounds.map((round) => round.verdict);
}

await withChromium(async ({ visit }) => {
  const verdicts = await compareDeals(visit, false);
  for (const ending of ["stands.", "falls."]) assert(verdicts.some((verdict) => verdict.endsWith(ending)));
  assert(new Set(await compareDeals(visit, true)).size > 1, "the same answer should score differently");
});

// This runs in the page, before the page's own code. It makes the player that each play is given.
// It can't import anything there, so it's handed the functions of clock.mjs and listen.mjs.
export function makePlayer(stopClock, listen) {
  const { realSleep, runNextTimer } = stopClock();
  const drawn = () => new Promise((done) => requestAnimationFrame(() => done(realSleep(0))));
  const find = (selector) => document.querySelector(selector);
  const texts = (selector) => [...document.querySelectorAll(selector)].map((it) => it.textContent);

  // Whether an element is there only for a screen reader, since the style sheets have clipped it to nothing.
  const isUnseen = (element) => getComputedStyle(element).clipPath === "inset(50%)";

  // Waits in real time, while the page's clock stands still.
  async function until(condition) {
    const deadline = Date.now() + 60_000;
    while (!condition()) {
      if (Date.now() > deadline) throw Error(`gave up waiting for ${condition}, at:\n${document.body.innerText}`);
      await realSleep(10);
    }
  }

  // Moves the page's clock on to its next timer.
  async function tick() {
    runNextTimer();
    await drawn();
  }

  async function tickUntil(condition) {
    while (!condition()) await tick();
  }

  async function press(...labels) {
    const controls = () => [...document.querySelectorAll("button:enabled, label")];
    for (const label of labels) {
      const findControl = () => controls().find((it) => (it.ariaLabel ?? it.textContent) === label);
      await until(findControl);
      findControl().click();
      await drawn();
    }
  }

  async function chooseLevel(level) {
    await until(() => find("select"));
    find("select").selectedIndex = level - 1;
    find("select").dispatchEvent(new Event("change", { bubbles: true }));
    await drawn();
  }

  const hearsWholeHum = () => texts(".hearing")[0] === "You hear the whole hum";

  // A wild claim is challenged at once, and loses the round, so you open the next one too.
  const overreach = () => press("8 Gold", "Claim 8 Gold");

  async function throwRounds(count) {
    for (let round = 0; round < count; round++) {
      await overreach();
      await tickUntil(() => find(".skip"));
      await press("Skip the singing", "Ride on");
    }
  }

  return {
    find, texts, isUnseen, hearsWholeHum, until, tick, tickUntil, press, chooseLevel, overreach, throwRounds,
    listen: () => listen(until),
  };
}

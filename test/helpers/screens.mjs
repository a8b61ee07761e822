// Tours of the game's screens, for every-screen.mjs. Each step runs in the page, and leads
// to the screen that it's named for. Between them they show the longest words that a screen can have.

// With this seed, the winding ride ends with "Mags: 5 Copper", and you can still afford a hush there.
export const seed = 5162;

const windingRide = {
  "the first screen": ({ find, until }) => until(() => find(".start-ride")),
  "How to play": ({ press }) => press("How to play"),
  "your turn on level 1": ({ press }) => press("Close", "Start the ride", "3 Copper"),

  "a verdict on level 1": async ({ find, press, tickUntil }) => {
    await press("Claim 3 Copper");
    await tickUntil(() => find(".skip"));
    await press("Skip the singing");
  },

  "your turn on level 9": async ({ find, press, tickUntil }) => {
    for (let level = 2; level <= 9; level++) {
      await press("Ride on");
      await tickUntil(() => find(".yours, .skip"));
      if (find(".yours") && !find(".challenge:enabled")) await press("3 Copper", "Claim 3 Copper");
      await tickUntil(() => find(".yours, .skip"));
      if (level === 9) return press("Hush 1 penny", "8 Copper");
      if (find(".yours")) await press(find(".challenge").textContent);
      await press("Skip the singing");
    }
  },

  "the singing on level 9": ({ press }) => press("Challenge 5 Copper"),
  "a verdict on level 9": ({ press }) => press("Skip the singing"),
  "listening again on level 9": ({ press }) => press("Listen again", "Stop the gear", "Lean toward Copper"),
  "the surface": ({ press }) => press("Ride on"),
};

const lostRide = {
  "the surface, with a shared win": async ({ press, throwRounds }) => {
    await press("Start the ride");
    await throwRounds(9);
  },

  "the first screen, with a ride that another tab took": async ({ find, press, until }) => {
    await press("Ride again");
    const other = window.open("/");
    await until(() => other.document.querySelector(".carry-on"));
    other.document.querySelector(".carry-on").click();
    await until(() => find(".carry-on"));
    other.close();
  },

  "the question before a new ride": ({ press }) => press("Start the ride"),
};

const practices = {
  "a guess on level 1": ({ press }) => press("Practise"),
  "a result on level 1": ({ press }) => press("Answer", "Skip the singing"),

  "a guess on level 9": async ({ chooseLevel, press }) => {
    await press("Leave", "Picture");
    await chooseLevel(9);
    await press("Practise", "8 Copper", "Hush");
  },

  "the singing of a practice": ({ press }) => press("Answer"),
  "a result on level 9": ({ press }) => press("Skip the singing"),
  "listening again to a practice": ({ press }) => press("Listen again", "Stop the gear", "Lean toward Copper"),

  "a practice's standings": async ({ press }) => {
    for (let deal = 2; deal <= 5; deal++) await press("Next deal", "Answer", "Skip the singing");
    await press("Standings");
  },

  "My ear": ({ press }) => press("Leave", "My ear"),
  "the question before clearing the tallies": ({ press }) => press("Clear the tallies"),
};

export const tours = [windingRide, lostRide, practices];

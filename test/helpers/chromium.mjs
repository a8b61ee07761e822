// Plays the built site in Chromium, for the scripts in test/.
import assert from "node:assert";
import { spawn } from "node:child_process";
import { existsSync, mkdtempSync, rmSync, writeFileSync } from "node:fs";
import { tmpdir } from "node:os";
import { join } from "node:path";
import { stopClock } from "./clock.mjs";
import { loadDice } from "./dice.mjs";
import { listen } from "./listen.mjs";
import { makePlayer } from "./player.mjs";
import { serveSite } from "./server.mjs";

// A made-up name for the loopback address. Chromium treats it as any site that has no https.
export const insecureHost = "insecure.test";

function findChromium() {
  const onPath = process.env.PATH.split(":").map((folder) => join(folder, "chromium"));
  return process.env.CHROME_PATH ?? onPath.find(existsSync);
}

// Returns a function that sends Chromium one DevTools command, and waits for its answer.
function connect(chromium) {
  const waiting = new Map();
  let unread = "";
  chromium.stdio[4].setEncoding("utf8").on("data", (chunk) => {
    unread += chunk;
    if (!chunk.includes("\0")) return;
    const messages = unread.split("\0");
    unread = messages.pop();
    for (const message of messages.map((text) => JSON.parse(text))) waiting.get(message.id)?.(message);
  });
  return (method, params, sessionId) =>
    new Promise((resolve, reject) => {
      const id = waiting.size + 1;
      waiting.set(id, ({ result, error }) => (error ? reject(Error(error.message)) : resolve(result)));
      chromium.stdio[3].write(JSON.stringify({ id, method, params, sessionId }) + "\0");
    });
}

// Starts Chromium. `kill` ends it and its helpers at once, so that none of them can save anything.
function launch(program, profile) {
  const flags = ["--headless", "--no-sandbox", "--mute-audio", "--remote-debugging-pipe"];
  flags.push(`--host-resolver-rules=MAP ${insecureHost} 127.0.0.1`);
  const chromium = spawn(program, [...flags, `--user-data-dir=${profile}`], {
    stdio: ["ignore", "ignore", "pipe", "pipe", "pipe"],
    timeout: 240_000,
    detached: true,
  });

  // Chromium's helpers share its standard error, so that only closes once they've left the profile.
  chromium.stderr.resume();
  const closed = new Promise((done) => chromium.on("close", done));
  let isKilled = false;
  return {
    send: connect(chromium),
    died: closed.then(() => assert(isKilled, chromium.killed ? "the script ran out of time" : "Chromium ended before the script did")),
    async kill() {
      isKilled = true;
      if (chromium.exitCode === null && chromium.signalCode === null) process.kill(-chromium.pid, "SIGKILL");
      await closed;
    },
  };
}

// A function reaches the page as its source, so it can use nothing from the file that it's in.
const sourceOf = (value) => (typeof value === "function" ? `(${value})` : JSON.stringify(value));

// Gives `script` three functions:
// - `open(options)` opens the site with empty storage, and returns a page. `page.run(play, ...args)`
//   calls `play(player, ...args)` in that page, and returns its result. Of the options, `seed` loads
//   the dice, `beforeLoad` is a function to run before the page's own code, and `phone` is a touch
//   screen's size. With `isLasting`, the page stays open and uses the storage that's on disk.
// - `visit(options, play, ...args)` opens a page for just one play.
// - `crash()` kills the browser and starts it again.
export async function withChromium(script) {
  const program = findChromium();
  if (!program) return writeFileSync(process.env.SKIP_FILE, "Chromium isn't on the PATH.");

  const server = await serveSite();
  const profile = mkdtempSync(join(tmpdir(), "cards-in-the-dark-"));
  let browser = launch(program, profile);
  const send = (...command) => Promise.race([browser.send(...command), browser.died]);

  async function crash() {
    await browser.kill();
    browser = launch(program, profile);
  }

  async function open({ seed, host = "127.0.0.1", beforeLoad = () => {}, phone, isLasting }) {
    const { browserContextId } = isLasting ? {} : await send("Target.createBrowserContext");
    const { targetId } = await send("Target.createTarget", { url: "about:blank", browserContextId });
    const { sessionId } = await send("Target.attachToTarget", { targetId, flatten: true });
    const page = {
      send: (method, params) => send(method, params, sessionId),
      resize: (size) => page.send("Emulation.setDeviceMetricsOverride", { ...size, deviceScaleFactor: 1, mobile: !!phone }),
      close: () => isLasting || send("Target.disposeBrowserContext", { browserContextId }),

      async run(play, ...args) {
        const expression = `(${play})(player, ${args.map(sourceOf).join(", ")})`;
        const request = { expression, awaitPromise: true, returnByValue: true, userGesture: true };
        const { result, exceptionDetails } = await page.send("Runtime.evaluate", request);
        assert(!exceptionDetails, exceptionDetails?.exception?.description);
        return result.value;
      },
    };

    await page.send("Page.enable");
    if (phone) {
      await page.resize(phone);
      await page.send("Emulation.setTouchEmulationEnabled", { enabled: true });
    }

    const source = `(${loadDice})(${seed}); window.player = (${makePlayer})(${stopClock}, ${listen}); (${beforeLoad})()`;
    await page.send("Page.addScriptToEvaluateOnNewDocument", { source });
    await page.send("Page.navigate", { url: `http://${host}:${server.address().port}/` });
    return page;
  }

  async function visit(options, play, ...args) {
    const page = await open(options);
    const result = await page.run(play, ...args);
    await page.close();
    return result;
  }

  try {
    await script({ open, visit, crash });
  } finally {
    await browser.kill();
    server.close();
    rmSync(profile, { recursive: true, force: true, maxRetries: 5 });
  }
}

// Plays the built site in Chromium, for the scripts beside this file.
import assert from "node:assert";
import { spawn } from "node:child_process";
import { existsSync, mkdtempSync, readFileSync, rmSync, writeFileSync } from "node:fs";
import { createServer } from "node:http";
import { tmpdir } from "node:os";
import { basename, extname, join } from "node:path";

const types = { ".html": "text/html", ".js": "text/javascript", ".svg": "image/svg+xml" };

// A made-up name for the loopback address. Chromium treats it as any site that has no https.
export const insecureHost = "insecure.test";

export const peak = (samples) => samples.reduce((most, sample) => Math.max(most, Math.abs(sample)), 0);

// A page can ask for /network/down, /network/stalled or /network/up, which all pages then share. A
// request that has stalled gets no answer until /network/timeout makes it fail.
function serveSite() {
  let network = "up";
  const stalled = [];
  const server = createServer((request, response) => {
    const path = new URL(request.url, "http://site").pathname;
    if (path === "/network/timeout") {
      for (const waiting of stalled.splice(0)) waiting.writeHead(504).end();
      return response.end();
    }

    if (path.startsWith("/network/")) {
      network = basename(path);
      return response.end();
    }

    if (network === "down") return response.destroy();
    if (network === "stalled") return stalled.push(response);

    // The page's content policy only lets it load scripts from its own site.
    const folder = path === "/recorder.js" ? import.meta.dirname : process.env.SITE;
    const file = join(folder, path === "/" ? "index.html" : path);
    if (!existsSync(file)) return response.writeHead(404).end();
    response.writeHead(200, { "content-type": types[extname(file)] ?? "text/plain" });
    response.end(readFileSync(file));
  });
  return new Promise((done) => server.listen(0, "127.0.0.1", () => done(server)));
}

function findChromium() {
  const onPath = process.env.PATH.split(":").map((folder) => join(folder, "chromium"));
  return process.env.CHROME_PATH ?? onPath.find(existsSync);
}

// Returns a function that sends Chromium one DevTools command, and waits for its answer.
function connect(chromium) {
  const waiting = new Map();
  let unread = "";
  chromium.stdio[4].setEncoding("utf8").on("data", (chunk) => {
    unread += chunk;
    if (!chunk.includes("\0")) return;
    const messages = unread.split("\0");
    unread = messages.pop();
    for (const message of messages.map((text) => JSON.parse(text))) waiting.get(message.id)?.(message);
  });
  return (method, params, sessionId) =>
    new Promise((resolve, reject) => {
      const id = waiting.size + 1;
      waiting.set(id, ({ result, error }) => (error ? reject(Error(error.message)) : resolve(result)));
      chromium.stdio[3].write(JSON.stringify({ id, method, params, sessionId }) + "\0");
    });
}

// This runs in the page, before the page's own code. It loads the dice, so that every generator
// that the game makes is `random.new(seed)`. It also stops the page's clock, which then moves only
// when a script says so. A slow machine therefore only makes a script slower.
function takeOver(seed) {
  // A seed is asked for as bytes. The other numbers only time the rivals' pauses, and never vary.
  crypto.getRandomValues = (array) => {
    if (array instanceof Uint8Array) new DataView(array.buffer).setBigUint64(0, BigInt(seed), true);
    else array.forEach((_, i) => (array[i] = Math.imul(i + 1, 0x9e3779b9)));
    return array;
  };

  const realSetTimeout = setTimeout.bind(window);
  const timers = new Map();
  let now = 0;
  let lastId = 0;
  performance.now = () => now;
  window.clearTimeout = (id) => timers.delete(id);
  window.setTimeout = (run, delay = 0) => {
    timers.set(++lastId, { id: lastId, run, due: now + delay });
    return lastId;
  };

  const drawn = () => new Promise((done) => requestAnimationFrame(() => realSetTimeout(done)));
  const until = async (condition) => {
    const deadline = Date.now() + 60_000;
    while (!condition()) {
      if (Date.now() > deadline) throw Error(`gave up waiting for ${condition}, at:\n${document.body.innerText}`);
      await new Promise((done) => realSetTimeout(done, 10));
    }
  };

  window.player = {
    until,
    find: (selector) => document.querySelector(selector),
    texts: (selector) => [...document.querySelectorAll(selector)].map((it) => it.textContent),

    async press(...labels) {
      const controls = () => [...document.querySelectorAll("button:enabled, label")];
      for (const label of labels) {
        const find = () => controls().find((it) => (it.ariaLabel ?? it.textContent) === label);
        await until(find);
        find().click();
        await drawn();
      }
    },

    async chooseLevel(level) {
      await until(() => player.find("select"));
      player.find("select").selectedIndex = level - 1;
      player.find("select").dispatchEvent(new Event("change", { bubbles: true }));
      await drawn();
    },

    // Moves the clock on to the page's next timer.
    async tick() {
      const [timer] = [...timers.values()].sort((a, b) => a.due - b.due);
      if (!timer) throw Error("the page has nothing left to wait for");
      timers.delete(timer.id);
      now = timer.due;
      timer.run();
      await drawn();
    },

    async tickUntil(condition) {
      while (!condition()) await player.tick();
    },
  };
}

// This runs in the page, as `player.listen`. It records whatever is later connected to the
// loudspeakers, and lists those nodes in `outputs`.
function listen() {
  const [left, right, outputs] = [[], [], []];
  let rate;
  const connectNode = AudioNode.prototype.connect;
  AudioNode.prototype.connect = function (target) {
    if (target instanceof AudioDestinationNode) {
      outputs.push(this);
      rate = this.context.sampleRate;
      this.context.audioWorklet.addModule("/recorder.js").then(() => {
        const node = new AudioWorkletNode(this.context, "recorder", { numberOfOutputs: 0, channelCountMode: "explicit" });
        node.port.onmessage = ({ data }) => [left, right].forEach((side, i) => side.push(...data[i]));
        connectNode.call(this, node);
      });
    }
    return connectNode.call(this, target);
  };

  const cut = (from, to) => ({ rate, left: left.slice(from, to), right: right.slice(from, to) });
  const isSound = (sample) => Math.abs(sample) > 1e-6;
  const silence = () => player.until(() => !left.slice(-0.05 * rate).some(isSound));

  // It first allows a second for the last change to arrive and fade in.
  const record = async (seconds) => {
    const from = left.length + rate;
    await player.until(() => left.length >= from + seconds * rate);
    return cut(from, from + seconds * rate);
  };
  return { left, outputs, cut, isSound, record, silence };
}

// Starts Chromium. `kill` ends it and its helpers at once, so that none of them can save anything.
function launch(program, profile) {
  const flags = ["--headless", "--no-sandbox", "--mute-audio", "--remote-debugging-pipe"];
  flags.push(`--host-resolver-rules=MAP ${insecureHost} 127.0.0.1`);
  const chromium = spawn(program, [...flags, `--user-data-dir=${profile}`], {
    stdio: ["ignore", "ignore", "pipe", "pipe", "pipe"],
    timeout: 240_000,
    detached: true,
  });

  // Chromium's helpers share its standard error, so that only closes once they've left the profile.
  chromium.stderr.resume();
  const closed = new Promise((done) => chromium.on("close", done));
  let isKilled = false;
  return {
    send: connect(chromium),
    died: closed.then(() => assert(isKilled, chromium.killed ? "the script ran out of time" : "Chromium ended before the script did")),
    async kill() {
      isKilled = true;
      if (chromium.exitCode === null && chromium.signalCode === null) process.kill(-chromium.pid, "SIGKILL");
      await closed;
    },
  };
}

// Gives `script` a function that opens the site with empty storage, runs `play` there, and returns
// its result. `prelude` is code that runs before the page's own, and `phone` is a screen's size.
// With `isLasting`, the page stays open and uses the storage that's on disk. The script's second
// argument kills the browser and starts it again, and its third opens a page to run several plays in.
export async function withChromium(script) {
  const program = findChromium();
  if (!program) return writeFileSync(process.env.SKIP_FILE, "Chromium isn't on the PATH.");

  const server = await serveSite();
  const profile = mkdtempSync(join(tmpdir(), "cards-in-the-dark-"));
  let browser = launch(program, profile);
  const send = (...command) => Promise.race([browser.send(...command), browser.died]);

  async function crash() {
    await browser.kill();
    browser = launch(program, profile);
  }

  async function open({ seed, host = "127.0.0.1", prelude = "", phone, isLasting }) {
    const { browserContextId } = isLasting ? {} : await send("Target.createBrowserContext");
    const { targetId } = await send("Target.createTarget", { url: "about:blank", browserContextId });
    const { sessionId } = await send("Target.attachToTarget", { targetId, flatten: true });
    const page = {
      send: (method, params) => send(method, params, sessionId),
      resize: (size) => page.send("Emulation.setDeviceMetricsOverride", { ...size, deviceScaleFactor: 1, mobile: !!phone }),
      close: () => isLasting || send("Target.disposeBrowserContext", { browserContextId }),

      async run(play, ...args) {
        const expression = `(${play})(player, ...${JSON.stringify(args)})`;
        const request = { expression, awaitPromise: true, returnByValue: true, userGesture: true };
        const { result, exceptionDetails } = await page.send("Runtime.evaluate", request);
        assert(!exceptionDetails, exceptionDetails?.exception?.description);
        return result.value;
      },
    };

    await page.send("Page.enable");
    if (phone) {
      await page.resize(phone);
      await page.send("Emulation.setTouchEmulationEnabled", { enabled: true });
    }

    const source = `(${takeOver})(${seed}); player.listen = ${listen}; ${prelude}`;
    await page.send("Page.addScriptToEvaluateOnNewDocument", { source });
    await page.send("Page.navigate", { url: `http://${host}:${server.address().port}/` });
    return page;
  }

  async function visit(play, options) {
    const page = await open(options);
    const result = await page.run(play);
    await page.close();
    return result;
  }

  try {
    await script(visit, crash, open);
  } finally {
    await browser.kill();
    server.close();
    rmSync(profile, { recursive: true, force: true, maxRetries: 5 });
  }
}

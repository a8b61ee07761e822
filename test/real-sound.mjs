#!/usr/bin/env node
// The page tests use a fake speaker. This plays the built site in Chromium, records what reaches
// the real one, and checks it against the cards.
import assert from "node:assert";
import { spawn } from "node:child_process";
import { existsSync, mkdtempSync, readFileSync, rmSync, writeFileSync } from "node:fs";
import { createServer } from "node:http";
import { tmpdir } from "node:os";
import { extname, join } from "node:path";

const types = { ".html": "text/html", ".js": "text/javascript", ".svg": "image/svg+xml" };

function serveSite() {
  const server = createServer((request, response) => {
    const path = new URL(request.url, "http://site").pathname;
    const file = join(process.env.SITE, path === "/" ? "index.html" : path);
    if (!existsSync(file)) return response.writeHead(404).end();
    response.writeHead(200, { "content-type": types[extname(file)] ?? "text/plain" });
    response.end(readFileSync(file));
  });
  return new Promise((done) => server.listen(0, "127.0.0.1", () => done(server)));
}

function findChromium() {
  const onPath = process.env.PATH.split(":").map((folder) => join(folder, "chromium"));
  return process.env.CHROME_PATH ?? onPath.find(existsSync);
}

// Returns a function that sends Chromium one DevTools command, and waits for its answer.
function connect(chromium) {
  const waiting = new Map();
  let unread = "";
  chromium.stdio[4].on("data", (chunk) => {
    const messages = (unread + chunk).split("\0");
    unread = messages.pop();
    for (const message of messages.map((text) => JSON.parse(text))) waiting.get(message.id)?.(message);
  });
  return (method, params, sessionId) =>
    new Promise((resolve, reject) => {
      const id = waiting.size + 1;
      waiting.set(id, ({ result, error }) => (error ? reject(Error(error.message)) : resolve(result)));
      chromium.stdio[3].write(JSON.stringify({ id, method, params, sessionId }) + "\0");
    });
}

// This runs in the page. Its waits go by the audio clock, so a slow machine only makes it slower.
async function playAndListen() {
  const hertz = { Coal: 220, Iron: 261.63, Copper: 329.63, Silver: 392, Gold: 493.88 };
  const until = async (condition) => {
    while (!condition()) await new Promise((done) => setTimeout(done, 20));
  };
  const press = async (label) => {
    const find = () =>
      [...document.querySelectorAll("button:enabled")].find((it) => (it.ariaLabel ?? it.textContent) === label);
    await until(find);
    find().click();
  };

  let analyser;
  const connectNode = AudioNode.prototype.connect;
  AudioNode.prototype.connect = function (target) {
    if (target instanceof AudioDestinationNode) {
      analyser = new AnalyserNode(this.context, { fftSize: 32768 });
      connectNode.call(this, analyser);
    }
    return connectNode.call(this, target);
  };

  // The height of each pitch in voices, at the default volume, over about three seconds.
  const listen = async () => {
    const voices = {};
    const samples = new Float32Array(analyser.fftSize);
    for (const seconds of [1.5, 0.75, 0.75, 0.75]) {
      const end = analyser.context.currentTime + seconds;
      await until(() => analyser.context.currentTime >= end);
      analyser.getFloatTimeDomainData(samples);
      for (const [name, frequency] of Object.entries(hertz)) {
        let x = 0, y = 0;
        samples.forEach((sample, i) => {
          const angle = (2 * Math.PI * frequency * i) / analyser.context.sampleRate;
          x += sample * Math.cos(angle);
          y += sample * Math.sin(angle);
        });
        const oneVoice = 0.028 * (220 / frequency) ** 0.35 * 0.85 ** 2;
        voices[name] = (voices[name] ?? 0) + (2 * Math.hypot(x, y)) / samples.length / oneVoice / 4;
      }
    }
    return voices;
  };
  const setVisibility = (state) => {
    Object.defineProperty(document, "visibilityState", { value: state, configurable: true });
    Object.defineProperty(document, "hidden", { value: state === "hidden", configurable: true });
    document.dispatchEvent(new Event("visibilitychange", { bubbles: true }));
  };

  await press("Start the ride");
  await until(() => analyser && document.querySelector(".hearing").textContent.includes("whole hum"));
  setVisibility("hidden");
  const hidden = await listen();
  setVisibility("visible");
  const hum = await listen();

  await press("8 Gold");
  await press("Claim 8 Gold");
  await until(() => document.querySelector(".sounding"));
  const singing = await listen();
  await until(() => document.querySelector(".aside"));
  const cards = [...document.querySelectorAll(".face")].map((card) => card.textContent);
  return { hidden, hum, singing, cards };
}

function check({ hidden, hum, singing, cards }) {
  assert.equal(cards.length, 8);
  for (const [pitch, voices] of Object.entries(hum)) {
    const count = cards.filter((card) => card === pitch).length;
    console.log(`${pitch}: ${count} in play, heard as ${voices.toFixed(2)}`);

    // On the first level the gear changes a pitch by up to a third, and grinds faintly on top.
    assert(Math.abs(voices - count) < count / 3 + 0.45, `${pitch} doesn't match its cards`);
    assert(hidden[pitch] < 0.01, "a hidden tab should be silent");
  }
  assert(Math.max(...Object.values(singing)) > 0.1, "the showdown should be heard");
}

const program = findChromium();
if (!program) {
  writeFileSync(process.env.SKIP_FILE, "Chromium isn't on the PATH.");
  process.exit(0);
}

const server = await serveSite();
const profile = mkdtempSync(join(tmpdir(), "real-sound-"));
const flags = ["--headless", "--no-sandbox", "--mute-audio", "--remote-debugging-pipe"];
const chromium = spawn(program, [...flags, `--user-data-dir=${profile}`], {
  stdio: ["ignore", "ignore", "ignore", "pipe", "pipe"],
  timeout: 120_000,
});
const closed = new Promise((done) => chromium.on("close", done));
const send = connect(chromium);

async function run() {
  const { targetId } = await send("Target.createTarget", { url: "about:blank" });
  const { sessionId } = await send("Target.attachToTarget", { targetId, flatten: true });
  await send("Page.navigate", { url: `http://127.0.0.1:${server.address().port}/` }, sessionId);
  const request = { expression: `(${playAndListen})()`, awaitPromise: true, returnByValue: true, userGesture: true };
  const { result, exceptionDetails } = await send("Runtime.evaluate", request, sessionId);
  assert(!exceptionDetails, result.description);
  check(result.value);
}

try {
  await Promise.race([run(), closed.then(() => assert.fail("Chromium ended before the round did"))]);
} finally {
  chromium.kill();
  await closed;
  server.close();
  rmSync(profile, { recursive: true, force: true, maxRetries: 5 });
}

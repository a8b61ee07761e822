// Runs on the audio thread for listen.mjs, and hands the page every block that it's given.
registerProcessor(
  "recorder",
  class extends AudioWorkletProcessor {
    process([channels]) {
      this.port.postMessage(channels);
      return true;
    }
  },
);

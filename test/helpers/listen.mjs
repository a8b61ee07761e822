// Records the page's real sound.

export const peak = (samples) => samples.reduce((most, sample) => Math.max(most, Math.abs(sample)), 0);

// This runs in the page, as a player's `listen`. It records whatever is later connected to the
// loudspeakers, and lists those nodes in `outputs`.
export function listen(until) {
  const [left, right, outputs] = [[], [], []];
  let rate;
  const connectNode = AudioNode.prototype.connect;
  AudioNode.prototype.connect = function (target) {
    if (target instanceof AudioDestinationNode) {
      outputs.push(this);
      rate = this.context.sampleRate;
      this.context.audioWorklet.addModule("/recorder.js").then(() => {
        const node = new AudioWorkletNode(this.context, "recorder", { numberOfOutputs: 0, channelCountMode: "explicit" });
        node.port.onmessage = ({ data }) => [left, right].forEach((side, i) => side.push(...data[i]));
        connectNode.call(this, node);
      });
    }
    return connectNode.call(this, target);
  };

  const cut = (from, to) => ({ rate, left: left.slice(from, to), right: right.slice(from, to) });
  const isSound = (sample) => Math.abs(sample) > 1e-6;
  const silence = () => until(() => !left.slice(-0.05 * rate).some(isSound));

  // It first allows a second for the last change to arrive and fade in.
  const record = async (seconds) => {
    const from = left.length + rate;
    await until(() => left.length >= from + seconds * rate);
    return cut(from, from + seconds * rate);
  };
  return { left, outputs, cut, isSound, record, silence };
}

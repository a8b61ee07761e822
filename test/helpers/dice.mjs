// This runs in the page, before the page's own code. Every generator that the game then makes is
// `random.new(seed)`.
export function loadDice(seed) {
  // A seed is asked for as bytes. The other numbers only time the rivals' pauses, and never vary.
  crypto.getRandomValues = (array) => {
    if (array instanceof Uint8Array) new DataView(array.buffer).setBigUint64(0, BigInt(seed), true);
    else array.forEach((_, i) => (array[i] = Math.imul(i + 1, 0x9e3779b9)));
    return array;
  };
}

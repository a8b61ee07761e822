// This runs in the page, before the page's own code. The page's clock then moves only when a script
// says so, and a slow machine only makes a script slower.
export function stopClock() {
  const realSetTimeout = setTimeout.bind(window);
  const timers = new Map();
  let now = 0;
  let lastId = 0;
  performance.now = () => now;
  window.clearTimeout = (id) => timers.delete(id);
  window.setTimeout = (run, delay = 0) => {
    timers.set(++lastId, { id: lastId, run, due: now + delay });
    return lastId;
  };

  return {
    realSleep: (ms) => new Promise((done) => realSetTimeout(done, ms)),

    runNextTimer() {
      const [timer] = [...timers.values()].sort((a, b) => a.due - b.due);
      if (!timer) throw Error("the page has nothing left to wait for");
      timers.delete(timer.id);
      now = timer.due;
      timer.run();
    },
  };
}

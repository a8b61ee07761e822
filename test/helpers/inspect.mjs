// This runs in the page. It returns a sentence for each thing that's wrong with the layout as it stands.
export function inspect({ isUnseen }, mustFit) {
  const html = document.documentElement;
  const root = [...document.querySelectorAll("dialog[open]")].at(-1) ?? document.body;
  const isShown = (element) => element.checkVisibility({ visibilityProperty: true });
  const all = (selector) => [...root.querySelectorAll(selector)].filter(isShown);
  const nameOf = (node) => `"${(node.ariaLabel ?? node.textContent).trim().slice(0, 40)}"`;
  const edgesOf = (element) => element.getBoundingClientRect().toJSON();

  // An element, and those that it's in, from the inside out.
  const boxesOf = (element) => (element === root ? [root] : [element, ...boxesOf(element.parentElement)]);

  const across = { from: "left", to: "right", overflow: "overflowX", scrolled: "scrollLeft", whole: "scrollWidth" };
  const down = { from: "top", to: "bottom", overflow: "overflowY", scrolled: "scrollTop", whole: "scrollHeight" };
  const axes = [across, down];
  const canScroll = (box, axis) => ["auto", "scroll"].includes(getComputedStyle(box)[axis.overflow]);
  const scrollsDown = (box) => box.scrollHeight > box.clientHeight && (box === html || canScroll(box, down));

  function scrollBack() {
    for (const box of [html, root, ...root.querySelectorAll("*")]) if (box.scrollTop || box.scrollLeft) box.scrollTo(0, 0);
  }

  function isUnderFinger(control) {
    const { left, top, width, height } = edgesOf(control);
    return [0.2, 0.8].every((share) => control.contains(document.elementFromPoint(left + share * width, top + share * height)));
  }

  function canReach(control) {
    if (isUnderFinger(control)) return true;
    control.scrollIntoView({ block: "center", inline: "center" });

    // A script can scroll a box that hides its overflow, but a person can't.
    for (const box of boxesOf(control)) for (const axis of axes) if (!canScroll(box, axis)) box[axis.scrolled] = 0;
    return isUnderFinger(control);
  }

  // Each line of words that's meant to be seen, less the blank above and below its letters.
  function findWords() {
    const words = [];
    const walker = document.createTreeWalker(root, NodeFilter.SHOW_TEXT);
    for (let node; (node = walker.nextNode()); ) {
      if (!node.data.trim() || !isShown(node.parentElement)) continue;
      const boxes = boxesOf(node.parentElement);
      if (boxes.some(isUnseen)) continue;
      const range = new Range();
      range.selectNode(node);
      for (const { left, right, top, bottom, height } of range.getClientRects()) {
        words.push({ node, boxes, left, right, top: top + height / 5, bottom: bottom - height / 5 });
      }
    }
    return words;
  }

  // What has scrolled out of one box doesn't meet what's in another.
  function runsInto(word, other) {
    const meets = axes.every(({ from, to }) => Math.min(word[to], other[to]) - Math.max(word[from], other[from]) > 1);
    return meets && !other.node.contains(word.node) && word.boxes.find(scrollsDown) === other.boxes.find(scrollsDown);
  }

  // Only on a screen that's narrower than a phone's may anything have to be scrolled sideways.
  const isTiny = html.clientWidth < 300;

  // Each button, cell, card or box that clips has to hold all of it, or else scroll to it.
  function isCutOff(item, axis) {
    for (const box of item.boxes) {
      const edges = edgesOf(box);
      const scrolls = canScroll(box, axis) && (axis === down || isTiny);
      if (scrolls) edges[axis.to] = edges[axis.from] + box[axis.whole];
      const sticksOut = item[axis.from] < edges[axis.from] - 1 || item[axis.to] > edges[axis.to] + 1;
      if (sticksOut && (box.matches("button, td, th, li") || getComputedStyle(box)[axis.overflow] !== "visible")) return true;
      if (scrolls) break;
    }
    return false;
  }

  const endsInDots = (box) => box.scrollWidth > box.clientWidth && getComputedStyle(box).textOverflow === "ellipsis";

  const faults = new Set();
  for (const control of all("button, select, input")) if (!canReach(control)) faults.add(`${nameOf(control)} can't be reached`);

  scrollBack();
  const words = findWords();
  const things = all("button, select, input, .playing-card").map((node) => ({ node, boxes: boxesOf(node), ...edgesOf(node) }));
  for (const [i, word] of words.entries()) {
    const other = [...words.slice(i + 1), ...things].find((it) => runsInto(word, it));
    if (other) faults.add(`${nameOf(word.node)} runs into ${nameOf(other.node)}`);
  }

  for (const item of [...words, ...things]) if (axes.some((axis) => isCutOff(item, axis))) faults.add(`${nameOf(item.node)} is cut off`);
  for (const box of all("*").filter(endsInDots)) faults.add(`${nameOf(box)} is cut short`);
  if (!isTiny && html.scrollWidth > html.clientWidth) faults.add("the page scrolls sideways");
  if (mustFit && [html, ...all("*")].some(scrollsDown)) faults.add("it needs a scroll");
  return [...faults];
}

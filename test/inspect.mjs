// This runs in the page. It returns a sentence for each thing that's wrong with the layout as it stands.
export function inspect() {
  const html = document.documentElement;
  const root = [...document.querySelectorAll("dialog[open]")].at(-1) ?? document.body;
  const isShown = (element) => element.checkVisibility({ visibilityProperty: true });
  const all = (selector) => [...root.querySelectorAll(selector)].filter(isShown);
  const nameOf = (node) => `"${(node.ariaLabel ?? node.textContent).trim().slice(0, 40)}"`;
  const edgesOf = (element) => element.getBoundingClientRect().toJSON();

  // An element, and those that it's in, from the inside out.
  const boxesOf = (element) => (element === root ? [root] : [element, ...boxesOf(element.parentElement)]);

  const across = { from: "left", to: "right", overflow: "overflowX", scrolled: "scrollLeft", whole: "scrollWidth" };
  const down = { from: "top", to: "bottom", overflow: "overflowY", scrolled: "scrollTop", whole: "scrollHeight" };
  const axes = [across, down];
  const canScroll = (box, axis) => ["auto", "scroll"].includes(getComputedStyle(box)[axis.overflow]);
  const scrollsDown = (box) => box.scrollHeight > box.clientHeight && (box === html || canScroll(box, down));

  function scrollBack() {
    for (const box of [html, root, ...root.querySelectorAll("*")]) if (box.scrollTop || box.scrollLeft) box.scrollTo(0, 0);
  }

  function isUnderFinger(control) {
    const { left, top, width, height } = edgesOf(control);
    return [0.2, 0.8].every((share) => control.contains(document.elementFromPoint(left + share * width, top + share * height)));
  }

  function canReach(control) {
    if (isUnderFinger(control)) return true;
    control.scrollIntoView({ block: "center", inline: "center" });

    // A script can scroll a box that hides its overflow, but a person can't.
    for (const box of boxesOf(control)) for (const axis of axes) if (!canScroll(box, axis)) box[axis.scrolled] = 0;
    return isUnderFinger(control);
  }

  // Each line of words that's meant to be seen, less the blank above and below its letters.
  function findWords() {
    const words = [];
    const walker = document.createTreeWalker(root, NodeFilter.SHOW_TEXT);
    for (let node; (node = walker.nextNode()); ) {
      if (!node.data.trim() || !isShown(node.parentElement)) continue;
      const boxes = boxesOf(node.parentElement);
      if (boxes.some((box) => getComputedStyle(box).clipPath === "inset(50%)")) continue;
      const range = new Range();
      range.selectNode(node);
      for (const { left, right, top, bottom, height } of range.getClientRects()) {
        words.push({ node, boxes, left, right, top: top + height / 5, bottom: bottom - height / 5 });
      }
    }
    return words;
  }

  // What has scrolled out of one box doesn't meet what's in another.
  function runsInto(word, other) {
    const meets = axes.every(({ from, to }) => Math.min(word[to], other[to]) - Math.max(word[from], other[from]) > 1);
    return meets && !other.node.contains(word.node) && word.boxes.find(scrollsDown) === other.boxes.find(scrollsDown);
  }

  const faults = new Set();
  for (const control of all("button, select, input")) if (!canReach(control)) faults.add(`${nameOf(control)} can't be reached`);

  scrollBack();
  const words = findWords();
  const things = all("button, select, input, .playing-card").map((node) => ({ node, boxes: boxesOf(node), ...edgesOf(node) }));
  for (const [i, word] of words.entries()) {
    const other = [...words.slice(i + 1), ...things].find((it) => runsInto(word, it));
    if (other) faults.add(`${nameOf(word.node)} runs into ${nameOf(other.node)}`);
  }

  return [...faults];
}

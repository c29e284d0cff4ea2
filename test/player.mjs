// What the scripts do to a tab, and how they read it back.
import assert from "node:assert/strict";
import { setTimeout as sleep } from "node:timers/promises";

// Chromium's numbers for the keys that can be held with another.
export const alt = 1, ctrl = 2, command = 4;

// Returns a function that reads one of Chromium's durations, in seconds. That's the processor's time, so a
// busy machine doesn't add to it.
export async function processorClock({ send }, duration) {
  await send("Performance.enable", { timeDomain: "threadTicks" });
  return async () => (await send("Performance.getMetrics")).metrics.find(metric => metric.name === duration).value;
}

export function player({ send, read, waitFor }) {
  const labeled = label => `[...document.querySelectorAll("button")].find(it => it.textContent === "${label}")`;
  const click = label => read(`${labeled(label)}.click()`);
  const nextFrame = () => read("new Promise(requestAnimationFrame)");
  const focusBoard = () => read(`document.querySelector("#board").focus()`);

  // `key` is what the key types, and `code` is its position.
  async function press(key, code = key, more = {}) {
    for (const type of ["keyDown", "keyUp"]) await send("Input.dispatchKeyEvent", { type, key, code, ...more });
    await nextFrame();
  }

  // Where a place on the grid is in the window.
  const place = ([q, r]) => read(`new DOMPoint(${100 * q + 50 * r}, ${86.6 * r})
    .matrixTransform(document.querySelector("#board").getScreenCTM()).toJSON()`);

  async function mouse(type, dot, button = "left") {
    const { x, y } = await place(dot);
    const buttons = type === "mouseReleased" ? 0 : { left: 1, right: 2, middle: 4 }[button];
    await send("Input.dispatchMouseEvent", { type, x, y, button, buttons });
  }

  async function drag(dots, button) {
    await mouse("mousePressed", dots[0], button);
    for (const dot of dots.slice(1)) await mouse("mouseMoved", dot, button);
    await mouse("mouseReleased", dots.at(-1), button);
  }

  // If that race is open, this reloads it. Page.reload would answer while the old page is still there.
  async function visit(race) {
    await send("Page.navigate", { url: await read(`location.origin + "/?race=${race}"`) });
    await waitFor("#board");
  }

  // Goes Back or Forward, to a page that the browser has to have kept.
  async function go(steps) {
    const loadedAt = () => read("performance.timeOrigin").catch(() => undefined);
    const [left, now] = [await loadedAt(), await read("performance.timeOrigin + performance.now()")];
    const { currentIndex, entries } = await send("Page.getNavigationHistory");
    await send("Page.navigateToHistoryEntry", { entryId: entries[currentIndex + steps].id });
    while ([left, undefined].includes(await loadedAt())) await sleep(50);
    assert.ok(await loadedAt() < now, "The page was loaded afresh.");
    await nextFrame();
  }

  // The cut's edges, each as the x and y of both ends.
  const cut = () => read(`(document.querySelector(".cut").getAttribute("d").match(/-?[\\d.]+/g) ?? []).map(Number)`);

  // The counts are of the cells that are shaded, clash and are bare.
  async function work() {
    const [shaded, , clashes, bare] = await read(`document.querySelector(".counts").textContent.match(/\\d+/g).map(Number)`);
    const edges = (await cut()).length / 4;
    return { edges, counts: [shaded, clashes, bare], canUndo: await read(`!${labeled("Undo")}.disabled`) };
  }

  return { click, cut, drag, focusBoard, go, mouse, nextFrame, place, press, visit, work };
}

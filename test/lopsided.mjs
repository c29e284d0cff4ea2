#!/usr/bin/env node
// Times the verdict on the largest triplets, cut into one cell and two halves of the rest. That's
// the slowest kind of cut, since every way of laying both halves on that cell ties.
import assert from "node:assert/strict";
import { withRace } from "./chromium.mjs";

// These go through dots, given as q and r.
const cuts = [[[-1, -3], [0, -3]], [[0, -3], [0, 4]]];

await withRace(72, async ({ send, read, waitFor }) => {
  async function mouse(type, [q, r]) {
    const { x, y } = await read(`new DOMPoint(${100 * q + 50 * r}, ${86.6 * r})
      .matrixTransform(document.querySelector("#board").getScreenCTM()).toJSON()`);
    await send("Input.dispatchMouseEvent", { type, x, y, button: "left", buttons: type === "mouseReleased" ? 0 : 1 });
  }

  // This is the processor's time, so a busy machine doesn't add to it.
  await send("Performance.enable", { timeDomain: "threadTicks" });
  const secondsInScript = async () =>
    (await send("Performance.getMetrics")).metrics.find(metric => metric.name === "ScriptDuration").value;

  let before;
  for (const dots of cuts) {
    await mouse("mousePressed", dots[0]);
    for (const dot of dots.slice(1)) await mouse("mouseMoved", dot);
    before = await secondsInScript();
    await mouse("mouseReleased", dots.at(-1));
  }

  await waitFor("#stack");
  const seconds = await secondsInScript() - before;
  console.log(`The verdict took ${seconds.toFixed(2)} s.`);
  assert.ok(seconds < 1);
  await waitFor("h3");
  assert.deepEqual(await read(`[...document.querySelectorAll("h3, .tally li")].map(it => it.textContent)`),
    ["The hare notices 75 cells.", "1 gold", "36 teal", "41 plum"]);
});

#!/usr/bin/env node
// Times the verdict on the largest triplets, cut into one cell and two halves of the rest. That's
// the slowest kind of cut, since every way of laying both halves on that cell ties. A sketch can
// give out the coats in any order, so each is timed.
import assert from "node:assert/strict";
import { withRace } from "./chromium.mjs";
import { player, processorClock } from "./player.mjs";

// These go through dots, given as q and r.
const cuts = [[[-1, -3], [0, -3]], [[0, -3], [0, 4]]];

// Each piece's size, and one of its cells.
const lone = { size: 1, q: -1, r: -10 }, left = { size: 36, q: -4, r: -1 }, right = { size: 41, q: 2, r: -1 };

function sketchFor([gold, teal]) {
  const pose = { is_flipped: false, turns: 0 };
  const slide = { pose, q: (teal.q - gold.q) / 3, r: (teal.r - gold.r) / 3 };
  return { race: 72, shading: [{ q: gold.q, r: gold.r }], papers: [slide, { pose, q: 0, r: 0 }] };
}

await withRace(72, async tab => {
  const { read, waitFor } = tab, { mouse, visit } = player(tab);
  const secondsInScript = await processorClock(tab, "ScriptDuration");

  async function timeVerdict(pieces, sketch) {
    if (sketch) {
      await read(`localStorage.setItem("sketch/72", '${JSON.stringify(sketch)}')`);
      await visit(72);
      await waitFor(".paper");
    }

    let before;
    for (const dots of cuts) {
      await mouse("mousePressed", dots[0]);
      for (const dot of dots.slice(1)) await mouse("mouseMoved", dot);
      before = await secondsInScript();
      await mouse("mouseReleased", dots.at(-1));
    }

    await waitFor("#stack");
    const seconds = await secondsInScript() - before;
    const tally = ["gold", "teal", "plum"].map((coat, i) => `${pieces[i].size} ${coat}`);
    console.log(`The verdict on ${tally.join(", ")} took ${seconds.toFixed(2)} s.`);
    assert.ok(seconds < 1);
    await waitFor("h3");
    assert.deepEqual(await read(`[...document.querySelectorAll("h3, .tally li")].map(it => it.textContent)`),
      ["The hare notices 75 cells.", ...tally]);
  }

  await timeVerdict([lone, left, right]);
  for (const pieces of [
    [lone, right, left], [left, lone, right], [left, right, lone], [right, lone, left], [right, left, lone],
  ]) await timeVerdict(pieces, sketchFor(pieces));
});

#!/usr/bin/env node
// A mouse can be set to count two slow clicks as a double click, which a page test can't send.
import assert from "node:assert/strict";
import { setTimeout as sleep } from "node:timers/promises";
import { withRace } from "./chromium.mjs";
import { player } from "./player.mjs";

await withRace(1, async tab => {
  const { click, work } = player(tab);
  await click("Paper");
  await click("Races");
  await tab.waitFor(".race");
  const { x, y, width, height } = await tab.read(`document.querySelector(".race").getBoundingClientRect().toJSON()`);
  async function press(clickCount) {
    for (const type of ["mousePressed", "mouseReleased"]) {
      await tab.send("Input.dispatchMouseEvent", { type, x: x + width / 2, y: y + height / 2, button: "left", clickCount });
    }
  }

  await press(1);
  await sleep(700);
  await press(2);
  assert.equal((await work()).canUndo, false);
  await sleep(700);
  await press(1);
  assert.equal((await work()).canUndo, true);
});

#!/usr/bin/env node
// A page test only has a US keyboard, so this presses the keys of others.
import assert from "node:assert/strict";
import { withRace } from "./chromium.mjs";
import { ctrl, player } from "./player.mjs";

await withRace(1, async tab => {
  const { cut, focusBoard, press } = player(tab);
  const hintOffered = () => tab.read(`document.querySelector(".telling .row > :last-child").textContent`);

  await focusBoard();
  await press("ArrowDown");
  await press("ArrowRight");

  // Russian. This cuts from (-1, 0) to (0, 0).
  await press("в", "KeyD");
  assert.deepEqual(await cut(), [-100, 0, 0, 0]);
  await press("я", "KeyZ", { modifiers: ctrl });
  assert.deepEqual(await cut(), []);
  await press("р", "KeyH");
  await press("р", "KeyH", { autoRepeat: true });
  assert.equal(await hintOffered(), "Show noses");

  // German, where Y and Z change places.
  await press("y", "KeyZ");
  assert.deepEqual(await cut(), []);
  await press("z", "KeyY");
  await press("y", "KeyZ", { modifiers: ctrl });
  assert.deepEqual(await cut(), [0, 0, -50, 86.6]);
  await press("z", "KeyY", { modifiers: ctrl });
  assert.deepEqual(await cut(), []);

  // Dvorak, which has punctuation in the positions of E and Z, and D in that of H.
  await press(".", "KeyE");
  assert.deepEqual(await cut(), [0, 0, -50, 86.6]);
  await press(";", "KeyZ", { modifiers: ctrl });
  await press("d", "KeyH");
  assert.deepEqual(await cut(), [0, 0, 100, 0]);
  assert.equal(await hintOffered(), "Show noses");
});

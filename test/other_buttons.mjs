#!/usr/bin/env node
// The mouse's other buttons, and keys with Alt, Ctrl or Command, are left to the browser. A page test can only
// drag with the main button.
import assert from "node:assert/strict";
import { withRace } from "./chromium.mjs";
import { alt, command, ctrl, player } from "./player.mjs";

await withRace(1, async tab => {
  const { cut, drag, press, work } = player(tab);
  for (const button of ["middle", "right"]) await drag([[-2, 1], [2, 1]], button);
  await press("k", "KeyK");
  await press("ArrowDown");
  await press("ArrowRight");
  for (const modifiers of [alt, ctrl, command]) await press("x", "KeyX", { modifiers });
  assert.deepEqual(await work(), { edges: 0, counts: [0, 0, 32], canUndo: false });
  assert.equal(await tab.read("localStorage.length"), 0);

  await press("x", "KeyX");
  assert.deepEqual(await cut(), [-100, 0, -50, 86.6]);
});

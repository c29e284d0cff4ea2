#!/usr/bin/env node
// A page test loads the page afresh on Back. A real browser brings back the page that was left.
import assert from "node:assert/strict";
import { withRace } from "./chromium.mjs";
import { player } from "./player.mjs";

const fourthRow = [[-7 / 3, 5 / 3], [4 / 3, 4 / 3]], firstCell = [[-2 / 3, -5 / 3]];

await withRace(1, async tab => {
  const { click, drag, go, visit, work } = player(tab);
  await drag([[-1, 0], [0, 0]]);
  await visit(2);
  await visit(1);
  await drag([[-1, 1], [1, 1]]);
  await click("Pencil");
  await drag(fourthRow);
  await go(-1);
  await go(-1);
  assert.deepEqual(await work(), { edges: 3, counts: [8, 0, 24], canUndo: false });

  await drag([[0, 0], [1, 0]]);
  await click("Pencil");
  await drag(firstCell);
  await visit(1);
  assert.deepEqual(await work(), { edges: 4, counts: [9, 0, 23], canUndo: false });
});

#!/usr/bin/env node
// A page test loads the page afresh on Back. A real browser brings back the page that was left.
import assert from "node:assert/strict";
import { withRace } from "./chromium.mjs";
import { player } from "./player.mjs";

const fourthRow = [[-5 / 3, 4 / 3], [5 / 3, 5 / 3]], firstCell = [[2 / 3, -4 / 3]];

await withRace(1, async tab => {
  const { click, drag, go, visit, work } = player(tab);
  await drag([[-1, 0], [0, 0]]);
  await visit(2);
  await visit(1);
  await drag([[-1, 1], [1, 1]]);
  await click("Pencil");
  await drag(fourthRow);
  await go(-1);
  await go(-1);
  assert.deepEqual(await work(), { edges: 3, counts: [8, 0, 24], canUndo: false });

  await drag([[0, 0], [1, 0]]);
  await click("Pencil");
  await drag(firstCell);
  await visit(1);
  assert.deepEqual(await work(), { edges: 4, counts: [9, 0, 23], canUndo: false });
});

// This wanders among five pages of one tab. Each has to show the work that was last left in its race,
// and keep its steps of Undo just if that's as the page left it.
await withRace(1, async tab => {
  const { click, drag, go, visit, work } = player(tab);
  const pages = [1, 2, 1, 2, 1].map(race => ({ race, leftAs: "", canUndo: false }));
  const latest = { 1: { edges: [], cells: [] }, 2: { edges: [], cells: [] } };
  const toggled = (list, it) => list.includes(it) ? list.filter(other => other !== it) : [...list, it];
  let [at, seed] = [pages.length - 1, 1];
  const below = limit => (seed = seed * 48271 % 2147483647) % limit;
  for (const { race } of pages.slice(1)) await visit(race);

  for (let step = 0; step < 60; step++) {
    const page = pages[at], kept = latest[page.race];
    if (page.leftAs !== JSON.stringify(kept)) page.canUndo = false;
    const { edges, counts, canUndo } = await work();
    assert.deepEqual([step, edges, counts[0], canUndo], [step, kept.edges.length, kept.cells.length, page.canUndo]);

    const [tool, q] = [["Knife", "Pencil", undefined][below(3)], below(2) - 1];
    if (tool) await click(tool);
    if (tool === "Knife") kept.edges = toggled(kept.edges, q);
    if (tool === "Pencil") kept.cells = toggled(kept.cells, q);
    if (tool) await drag([tool === "Knife" ? [q + 1 / 2, 1] : [q + 1 / 3, 4 / 3]]);
    page.canUndo ||= tool !== undefined;
    page.leftAs = JSON.stringify(kept);

    const next = (at + 1 + below(pages.length - 1)) % pages.length;
    await go(next - at);
    at = next;
  }
});

// What's kept may differ from what a page shows before it's left, and that isn't a change.
await withRace(1, async tab => {
  const { click, drag, go, visit, work } = player(tab);
  await drag([[-1, 0], [1, 0]]);
  await drag([[1, 0], [2, 0]]);
  await tab.waitFor("h3");
  await visit(2);
  await go(-1);
  assert.equal(await tab.read(`document.querySelector("h3")?.textContent`), "The hare notices 16 cells.");

  // Another tab clears the cut.
  await click("Undo");
  await tab.read(`localStorage.setItem("cut/1", '{"race":1,"edges":[]}')`);
  await go(1);
  await go(-1);
  assert.deepEqual(await work(), { edges: 2, counts: [0, 0, 32], canUndo: true });
});

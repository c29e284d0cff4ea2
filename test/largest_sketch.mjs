#!/usr/bin/env node
// Times sketching on the largest triplets, and the list of races when every one has work kept.
import assert from "node:assert/strict";
import { setTimeout as sleep } from "node:timers/promises";
import { withRace } from "./chromium.mjs";
import { player, processorClock } from "./player.mjs";

await withRace(72, async tab => {
  const { read } = tab, { click, drag, nextFrame } = player(tab);
  const secondsBusy = await processorClock(tab, "TaskDuration");

  async function time(what, limit, steps, times = 1) {
    const before = await secondsBusy();
    await steps();
    await nextFrame();
    const seconds = (await secondsBusy() - before) / times;
    console.log(`${what} took ${seconds.toFixed(3)} s.`);
    assert.ok(seconds < limit);
  }

  const counts = () => read(`document.querySelector(".counts").textContent`);

  await click("Pencil");
  const rows = [-5, -4, -3, -2, -1, 0, 1, 2, 3, 4, 5].map(r => [-6, 6].map(q => [q - r / 2, r + 0.5]));
  await drag([[0, 0], ...rows.flat()]);
  for (const label of ["Teal", "Lay", "Plum", "Lay"]) await click(label);
  assert.equal(await counts(), "78 shaded of 26, 78 clashes, 0 bare");

  // Most of these moves would take the sheet off the outline, which is the slowest case.
  const dots = Array.from({ length: 30 }, (_, i) => [i / 2 - 3, 0]);
  await time("A move of the sheet", 0.05, () => drag(dots), dots.length);

  await read(`for (let race = 1; race <= 74; race++) {
    const papers = race >= 8 && race <= 10 || race >= 12 && race % 3 === 0 ? [null] : [];
    papers.push({ pose: { is_flipped: false, turns: 0 }, q: 0, r: 0 });
    localStorage.setItem("sketch/" + race, JSON.stringify({ race, shading: [], papers }));
  }`);
  await time("Opening the list", 1, () => click("Races"));
  await time("Marking each race", 0.2, async () => {
    while (await read(`document.querySelectorAll(".begun").length`) < 74) await sleep(50);
  }, 74);
});

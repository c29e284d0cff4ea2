#!/usr/bin/env node
// A page test can't read the zoom, or keep it once the fingers have lifted.
import assert from "node:assert/strict";
import { setTimeout as sleep } from "node:timers/promises";
import { withRace } from "./chromium.mjs";
import { player } from "./player.mjs";

for (const tool of ["Knife", "Pencil", "Teal"]) {
  await withRace(72, async tab => {
    const { send, read } = tab, { click, nextFrame, place, visit, work } = player(tab);
    const view = () => read("[visualViewport.scale, visualViewport.pageLeft, visualViewport.pageTop]");

    // `fingers` gives their places on the screen, as its argument goes from 0 to 1.
    async function gesture(fingers) {
      for (let step = 0; step <= 16; step++) {
        const [scale] = await view();
        const touchPoints = fingers(step / 16).map(([x, y], id) => ({ x: x / scale, y: y / scale, id }));
        await send("Input.dispatchTouchEvent", { type: step === 0 ? "touchStart" : "touchMove", touchPoints });
        await nextFrame();
      }

      await send("Input.dispatchTouchEvent", { type: "touchEnd", touchPoints: [] });
      await sleep(300);
    }

    await send("Emulation.setDeviceMetricsOverride", { width: 375, height: 553, deviceScaleFactor: 1, mobile: true });
    await send("Emulation.setTouchEmulationEnabled", { enabled: true, maxTouchPoints: 5 });
    await visit(72);
    await click(tool);
    const box = await read(`document.querySelector("#board").getBoundingClientRect().toJSON()`);
    const [x, y] = [box.x + box.width / 2, box.y + box.height / 2];
    await gesture(share => [-1, 1].map(side => [x + side * (10 + 80 * share), y]));
    assert.deepEqual(await work(), { edges: 0, counts: [0, 0, 78], canUndo: false });
    assert.deepEqual(await read(`[localStorage.length, document.querySelectorAll(".paper").length]`), [0, 0]);
    const zoomed = await view();
    assert.ok(zoomed[0] > 1.2, "This pinch zooms by 1.44 beside the board.");

    // One finger still works the board, and doesn't scroll.
    const [[scale, left, top], from, to] = [zoomed, await place([0, 0]), await place([0, -2])];
    const along = (share, axis) => from[axis] + (to[axis] - from[axis]) * share;
    await gesture(share => [[(along(share, "x") - left) * scale, (along(share, "y") - top) * scale]]);
    const { edges, canUndo } = await work();
    assert.deepEqual([edges, canUndo], [tool === "Knife" ? 2 : 0, true]);
    assert.deepEqual(await view(), zoomed);
  });
}

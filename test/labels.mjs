#!/usr/bin/env node
// A page test can't read colors, so this checks that a button's label stands out from what's behind it.
import assert from "node:assert/strict";
import { withRace } from "./chromium.mjs";
import { player } from "./player.mjs";

// This runs in the page. It gives each button's label, and how far its lightness is from the
// button's own, out of 255.
function contrasts() {
  const pen = document.createElement("canvas").getContext("2d");
  function paint(color) {
    pen.fillStyle = color;
    pen.fillRect(0, 0, 1, 1);
    const [r, g, b] = pen.getImageData(0, 0, 1, 1).data;
    return 0.3 * r + 0.6 * g + 0.1 * b;
  }

  // The page's gradient is about as light as its paper.
  function paintBehind(element) {
    if (element.matches(".page, html")) return paint(getComputedStyle(element).getPropertyValue("--paper"));
    paintBehind(element.parentElement);
    return paint(getComputedStyle(element).backgroundColor);
  }

  return [...document.querySelectorAll("button:enabled")]
    .map(button => [button.textContent, Math.abs(paintBehind(button) - paint(getComputedStyle(button).color))]);
}

await withRace(1, async tab => {
  const { send, read, waitFor } = tab, { focusBoard, press } = player(tab);

  async function checkEveryButton(oneOfThem) {
    for (const value of ["light", "dark"]) {
      await send("Emulation.setEmulatedMedia", { features: [{ name: "prefers-color-scheme", value }] });
      const buttons = await read(`(${contrasts})()`);
      assert.ok(buttons.some(([label]) => label === oneOfThem));
      assert.deepEqual(buttons.filter(([, contrast]) => contrast < 100).map(([label]) => label), []);
    }
  }

  await checkEveryButton("Hint");

  // A win that can't be saved brings up the notice.
  await read(`Storage.prototype.setItem = () => { throw new DOMException("Full", "QuotaExceededError") }`);
  await focusBoard();
  for (const key of ["ArrowDown", "ArrowDown", "d", "d", "d", "d"]) await press(key);
  await waitFor("h3");
  await checkEveryButton("Dismiss");
  await read(`document.querySelector("[aria-label=Races]").click()`);
  await waitFor(".leaflet");
  await checkEveryButton("74");
});

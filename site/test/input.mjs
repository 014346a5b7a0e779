#!/usr/bin/env node
// These send the built page input that the page tests can't, such as a key with Caps Lock on.
import assert from "node:assert/strict";
import { after, test } from "node:test";
import { openStudio } from "./studio.mjs";

const { visit, close } = await openStudio(process.env.SITE);
after(close);

// These are the DevTools protocol's bits for the modifier keys.
const alt = 1, ctrl = 2, meta = 4, shift = 8;

// The letters on the bars, in order, with a dot for a bare one.
async function bars(page) {
  await page.wait(0.05);
  return page.run(`[...document.querySelectorAll(".bar")]
    .map(bar => bar.querySelector(".tile")?.textContent ?? ".").join("")`);
}

test("Ctrl+Z undoes with Caps Lock on", () => visit(async page => {
  await page.type("FL");
  await page.press("Z", ctrl);
  assert.equal(await bars(page), "F...");
}));

// A Mac reports the small letter while Command is down, even with Shift.
test("a Mac's keys for Redo don't undo another move", () => visit(async page => {
  await page.type("fl");
  await page.press("z", meta | shift);
  assert.equal(await bars(page), "FL..");
}));

// A key that the page doesn't use is left to the browser, and one that it does use is kept from it.
test("a letter's case never matters, whichever keys are held with it", () => visit(async page => {
  await page.run(`addEventListener("keydown", event => window.lastKey = event, true)`);
  for (let held = 0; held < 16; held++) {
    const isTyping = !(held & (alt | ctrl | meta));
    const isShortcut = !isTyping && !(held & (alt | shift));
    for (const key of "oOzZ") {
      await page.click("Clear");
      await page.run(`document.querySelector("#bar-1").focus()`);
      await page.type("fl");
      await page.press(key, held);
      const undoes = isShortcut && "zZ".includes(key), places = isTyping && "oO".includes(key);
      assert.deepEqual(
        [key, held, await bars(page), await page.run("lastKey.defaultPrevented")],
        [key, held, undoes ? "F..." : places ? "FLO." : "FL..", isTyping || undoes],
      );
    }
  }
}));

// That happens if a menu opens over the press, as it does for Ctrl and a click on a Mac.
test("a tile stays on its bar if the page never hears the button go up", () => visit(async page => {
  await page.type("f");
  await page.mouse("mousePressed", "#bar-1", "left");
  await page.mouse("mouseMoved", "#bar-2");
  await page.mouse("mousePressed", "h1", "left");
  await page.mouse("mouseReleased", "h1", "left");
  assert.equal(await bars(page), "F...");
}));

// The F is on the first bar, and the L is in the rack.
const drags = [
  { from: "#bar-1", to: "#bar-2", dropped: ".F.." },
  { from: "#bar-1", to: "h1", dropped: "...." },
  { from: "[aria-label='Tile L']", to: "#bar-2", dropped: "FL.." },
];

test("the mouse moves a tile only if its main button is held all the way", async () => {
  for (const { from, to, dropped } of drags) {
    for (const button of ["left", "middle", "right"]) {
      // It's held for none of the two moves, for the first, or for both.
      for (const heldFor of [0, 1, 2]) await visit(async page => {
        await page.type("f");
        await page.mouse("mousePressed", from, button);
        await page.mouse("mouseMoved", "#bar-3", heldFor > 0 ? button : "none");
        await page.mouse("mouseMoved", to, heldFor > 1 ? button : "none");
        if (heldFor < 2) await page.mouse("mousePressed", to, button);
        await page.mouse("mouseReleased", to, button);
        assert.deepEqual(
          [from, to, button, heldFor, await bars(page)],
          [from, to, button, heldFor, button === "left" && heldFor === 2 ? dropped : "F..."],
        );
      });
    }
  }
});

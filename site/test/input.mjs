#!/usr/bin/env node
// These send the built page input that the page tests can't, such as a key with Caps Lock on.
import assert from "node:assert/strict";
import { after, test } from "node:test";
import { openStudio } from "./studio.mjs";

const { visit, close } = await openStudio(process.env.SITE);
after(close);

// These are the DevTools protocol's bits for the modifier keys.
const ctrl = 2, meta = 4, shift = 8;

// The letters on the bars, in order, with a dot for a bare one.
async function bars(page) {
  await page.wait(0.05);
  return page.run(`[...document.querySelectorAll(".bar")]
    .map(bar => bar.querySelector(".tile")?.textContent ?? ".").join("")`);
}

test("Ctrl+Z undoes with Caps Lock on", () => visit(async page => {
  await page.type("FL");
  await page.press("Z", ctrl);
  assert.equal(await bars(page), "F...");
}));

// A Mac reports the small letter while Command is down, even with Shift.
test("a Mac's keys for Redo don't undo another move", () => visit(async page => {
  await page.type("fl");
  await page.press("z", meta | shift);
  assert.equal(await bars(page), "FL..");
}));

#!/usr/bin/env node
// These use what the page tests lack: a real worker, a clipboard that refuses, and the browser's own
// word on what a tap would hit.
import assert from "node:assert/strict";
import { after, test } from "node:test";
import { setTimeout as sleep } from "node:timers/promises";
import { openStudio } from "./studio.mjs";

const { visit, close } = await openStudio(process.env.SITE);
after(close);

const crossing = "10100110000101000000000000";
const allSlants = "10110110101101101011011111";

// This was the slowest of some 17,000 random drafts, and has no way either.
const slowest = "10110101110101100111010111";

async function read(page, selector) {
  await page.wait(0.05);
  return page.run(`[...document.querySelectorAll("${selector}")].map(it => it.textContent).join("")`);
}

async function openDraft(page, tracks, letters = "............") {
  await page.run(`
    localStorage.setItem("forest-xylophone-draft", '${JSON.stringify({ tracks, letters })}');
    dispatchEvent(new StorageEvent("storage", { key: "forest-xylophone-draft", storageArea: localStorage }));
    location.hash = "workshop"`);
  while (await read(page, "h1") !== "The Workshop") await sleep(20);
}

async function searchEnds(page) {
  while (await read(page, ".advice") === "Looking for words…") await sleep(20);
}

test("Fill's answer comes back from its worker", { timeout: 60_000 }, () => visit(async page => {
  await openDraft(page, crossing, "cd..........");
  await page.click("Fill");
  await searchEnds(page);
  assert.equal(await read(page, ".bar .tile"), "CDOGT");
}));

// If the search ran on the page's own thread, the page would get no turn until it was over.
for (const tracks of [allSlants, slowest]) {
  test(`the page keeps running while Fill finds no way for ${tracks}`, { timeout: 120_000 }, () =>
    visit(async page => {
      await openDraft(page, tracks);
      await page.run(`window.turns = 0;
        setInterval(() => { if (document.querySelector(".spinner")) turns++; }, 10)`);
      await page.click("Fill");
      await searchEnds(page);
      assert.match(await read(page, ".advice"), /^There's no way/);
      assert.equal(await read(page, ".bar .tile"), "");
      assert.ok(await page.run("turns") >= 5);
    }));
}

test("a search can be stopped, and the next one still works", { timeout: 60_000 }, () => visit(async page => {
  await openDraft(page, slowest);
  await page.click("Fill");
  assert.equal(await read(page, ".advice"), "Looking for words…");
  await page.click("Stop");
  assert.match(await read(page, ".advice"), /^Put a letter on each bar/);
  await openDraft(page, crossing, "fy..........");
  assert.equal(await read(page, ".bar .tile"), "FY");
  await page.click("Fill");
  await searchEnds(page);
  assert.equal(await read(page, ".bar .tile"), "FYENW");
}));

test("a link that the browser won't copy is shown, and opens its puzzle", { timeout: 60_000 }, () =>
  visit(async page => {
    await openDraft(page, crossing, "ch.a.tm.....");
    await page.run(`navigator.clipboard.writeText = () => Promise.reject(new Error("refused"))`);
    await page.click("Play it");
    await page.wait(0.1);
    await page.click("Trail");
    await page.wait(0.1);
    await page.click("Copy link to A made puzzle");
    assert.equal(await read(page, ".made [role=alert]"), "This browser wouldn't copy it, so copy it by hand.");
    const link = await page.run(`document.querySelector(".made input").value`);
    await page.click("First Light");
    assert.equal(await read(page, ".slot"), "FGLO");
    await page.run(`location.href = "${link}"`);
    while (await read(page, ".slot") !== "ACHMT") await sleep(20);
    assert.equal(await page.run("location.hash"), "");
  }));

test("a draft is put on the map even if the browser won't copy its link", { timeout: 60_000 }, () =>
  visit(async page => {
    await openDraft(page, crossing, "cd.o.gt.....");
    await page.run(`navigator.clipboard.writeText = () => Promise.reject(new Error("refused"))`);
    await page.click("Copy link");
    assert.equal(await read(page, ".sharing [role=alert]"), "This browser wouldn't copy it, so copy it by hand.");
    await page.click("Clear");
    await page.click("Back to the forest");
    assert.equal(await read(page, "hgroup h2"), "First Light");
    await page.click("Trail");
    assert.equal(await read(page, ".made strong"), "A made puzzle");
  }));

// This runs in the page, and tries every third pixel of the picture. What can be seen of a bar comes
// first, then all within 30 units of a knob, then the margin around a bar, and last a track that no
// scenery hides.
function surveyTaps() {
  for (const animation of document.getAnimations()) animation.cancel();
  const controls = ".bar, .knob, .along";
  const local = ({ a, b, c, d, e, f }, x, y) => ({ x: a * x + c * y + e, y: b * x + d * y + f });

  // Returns a function that finds the topmost of these shapes to cover a pixel.
  function layer(selector, covers) {
    const shapes = [...document.querySelectorAll(selector)].map(shape => {
      const { left, right, top, bottom } = shape.getBoundingClientRect();
      return { shape, left, right, top, bottom, toLocal: shape.getScreenCTM().inverse() };
    });

    // A box leaves out its shape's stroke, which the 15 pixels allow for.
    return (x, y) => shapes.findLast(({ shape, left, right, top, bottom, toLocal }) =>
      left - 15 < x && x < right + 15 && top - 15 < y && y < bottom + 15
        && covers(shape, local(toLocal, x, y)))?.shape;
  }

  const inFill = (shape, point) => shape.isPointInFill(point);
  const inPaint = (shape, point) =>
    inFill(shape, point) || (shape.matches(".face") && shape.isPointInStroke(point));
  const seen = layer(".bar :is(.face, .edge, .tile rect, .hint path)", inPaint);
  const knob = layer(".knob", (_, { x, y }) => Math.hypot(x, y) < 30);
  const margin = layer(".bar .reach", inFill);
  const scenery = layer(".wood, .rim, .vacant", inFill);
  const track = layer(".along", (shape, point) => shape.isPointInStroke(point));
  const meant = (x, y) =>
    (seen(x, y) ?? knob(x, y) ?? margin(x, y) ?? scenery(x, y) ?? track(x, y))?.closest(controls);

  const box = document.querySelector(".scene").getBoundingClientRect(), wrong = [];
  let onBars = 0;
  for (let y = Math.ceil(box.top); y < box.bottom; y += 3) {
    for (let x = Math.ceil(box.left); x < box.right; x += 3) {
      if (!meant(x, y)) continue;
      const hit = document.elementFromPoint(x, y)?.closest(controls);
      const bar = seen(x, y)?.closest(".bar");
      if (bar) onBars++;

      // Off the bars, a pixel that touches an outline may go to either side of it.
      const around = [[0, 0], [-1, 0], [1, 0], [0, -1], [0, 1]];
      const isRight = bar ? hit === bar : around.some(([dx, dy]) => meant(x + dx, y + dy) == hit);
      if (!isRight) wrong.push(`${x}, ${y} hits ${hit?.ariaLabel}, and not ${meant(x, y).ariaLabel}`);
    }
  }

  return { onBars, wrong };
}

// A bar's length goes by its letter, and these have a knob in every place that there can be one.
const pictures = {
  "a draft's long bars": page => openDraft(page, allSlants, "abcdefghijkl"),
  "a draft's short bars": page => openDraft(page, allSlants, "zyxwvutsrqpo"),
  "a draft's bare bars": page => openDraft(page, slowest),
  async "the largest puzzle"(page) {
    for (const label of ["Trail", "The Old Oak", "Hint", "Hint"]) {
      await page.click(label);
      await page.wait(0.05);
    }
  },
};

for (const [name, open] of Object.entries(pictures)) {
  test(`a tap hits what it's meant to, anywhere on or around ${name}`, { timeout: 120_000 }, () =>
    visit(async page => {
      await open(page);
      for (const [width, height] of [[1280, 900], [390, 800]]) {
        await page.resize(width, height);
        const { onBars, wrong } = await page.run(`(${surveyTaps})()`);
        assert.ok(onBars > 1000);
        assert.equal(wrong.length, 0, `${wrong.length} at ${width} by ${height}, such as: ${wrong[0]}`);
      }
    }));
}

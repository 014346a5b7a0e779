#!/usr/bin/env node
// These use what the page tests only pretend to have: a real worker, and a clipboard that refuses.
import assert from "node:assert/strict";
import { after, test } from "node:test";
import { setTimeout as sleep } from "node:timers/promises";
import { openStudio } from "./studio.mjs";

const { visit, close } = await openStudio(process.env.SITE);
after(close);

const crossing = "10100110000101000000000000";
const allSlants = "10110110101101101011011111";

// This was the slowest of some 17,000 random drafts, and has no way either.
const slowest = "10110101110101100111010111";

async function read(page, selector) {
  await page.wait(0.05);
  return page.run(`[...document.querySelectorAll("${selector}")].map(it => it.textContent).join("")`);
}

async function openDraft(page, tracks, letters = "............") {
  await page.run(`
    localStorage.setItem("forest-xylophone-draft", '${JSON.stringify({ tracks, letters })}');
    dispatchEvent(new StorageEvent("storage", { key: "forest-xylophone-draft", storageArea: localStorage }));
    location.hash = "workshop"`);
  while (await read(page, "h1") !== "The Workshop") await sleep(20);
}

async function searchEnds(page) {
  while (await read(page, ".advice") === "Looking for words…") await sleep(20);
}

test("Fill's answer comes back from its worker", { timeout: 60_000 }, () => visit(async page => {
  await openDraft(page, crossing, "cd..........");
  await page.click("Fill");
  await searchEnds(page);
  assert.equal(await read(page, ".bar .tile"), "CDOGT");
}));

// If the search ran on the page's own thread, the page would get no turn until it was over.
for (const tracks of [allSlants, slowest]) {
  test(`the page keeps running while Fill finds no way for ${tracks}`, { timeout: 120_000 }, () =>
    visit(async page => {
      await openDraft(page, tracks);
      await page.run(`window.turns = 0;
        setInterval(() => { if (document.querySelector(".spinner")) turns++; }, 10)`);
      await page.click("Fill");
      await searchEnds(page);
      assert.match(await read(page, ".advice"), /^There's no way/);
      assert.equal(await read(page, ".bar .tile"), "");
      assert.ok(await page.run("turns") >= 5);
    }));
}

test("a search can be stopped, and the next one still works", { timeout: 60_000 }, () => visit(async page => {
  await openDraft(page, slowest);
  await page.click("Fill");
  assert.equal(await read(page, ".advice"), "Looking for words…");
  await page.click("Stop");
  assert.match(await read(page, ".advice"), /^Put a letter on each bar/);
  await openDraft(page, crossing, "fy..........");
  assert.equal(await read(page, ".bar .tile"), "FY");
  await page.click("Fill");
  await searchEnds(page);
  assert.equal(await read(page, ".bar .tile"), "FYENW");
}));

test("a link that the browser won't copy is shown, and opens its puzzle", { timeout: 60_000 }, () =>
  visit(async page => {
    await openDraft(page, crossing, "ch.a.tm.....");
    await page.run(`navigator.clipboard.writeText = () => Promise.reject(new Error("refused"))`);
    await page.click("Play it");
    await page.wait(0.1);
    await page.click("Trail");
    await page.wait(0.1);
    await page.click("Copy link to A made puzzle");
    assert.equal(await read(page, ".made [role=alert]"), "This browser wouldn't copy it, so copy it by hand.");
    const link = await page.run(`document.querySelector(".made input").value`);
    await page.click("First Light");
    assert.equal(await read(page, ".slot"), "FGLO");
    await page.run(`location.href = "${link}"`);
    while (await read(page, ".slot") !== "ACHMT") await sleep(20);
    assert.equal(await page.run("location.hash"), "");
  }));

test("a draft is put on the map even if the browser won't copy its link", { timeout: 60_000 }, () =>
  visit(async page => {
    await openDraft(page, crossing, "cd.o.gt.....");
    await page.run(`navigator.clipboard.writeText = () => Promise.reject(new Error("refused"))`);
    await page.click("Copy link");
    assert.equal(await read(page, ".sharing [role=alert]"), "This browser wouldn't copy it, so copy it by hand.");
    await page.click("Clear");
    await page.click("Back to the forest");
    assert.equal(await read(page, "hgroup h2"), "First Light");
    await page.click("Trail");
    assert.equal(await read(page, ".made strong"), "A made puzzle");
  }));

#!/usr/bin/env node
// The page tests hear a fake speaker. These measure what the built page really sends to the
// browser's, through its mixer, echo and limiter.
import assert from "node:assert/strict";
import { after, test } from "node:test";
import { openStudio, rate } from "./studio.mjs";

const { record, close } = await openStudio(process.env.SITE);
after(close);

const beat = 0.36;

const clip = (samples, from, to) => samples.slice(Math.round(from * rate), Math.round(to * rate));
const peak = samples => samples.reduce((most, sample) => Math.max(most, Math.abs(sample)), 0);
const mono = ({ left, right }) => left.map((sample, at) => (sample + right[at]) / 2);

// How strongly a MIDI note sounds in these samples.
function strength(samples, pitch) {
  const step = 2 * Math.PI * 440 * 2 ** ((pitch - 69) / 12) / rate;
  let along = 0, across = 0;
  samples.forEach((sample, at) => {
    along += sample * Math.cos(step * at);
    across += sample * Math.sin(step * at);
  });

  return 2 * Math.hypot(along, across) / samples.length;
}

// The note that starts ringing at this time, "dull" for a sound that's gone within a tenth of a
// second, or "nothing".
function soundAt(samples, time) {
  const before = clip(samples, time - 0.12, time), later = clip(samples, time + 0.1, time + 0.22);
  const rises = Array.from({ length: 36 }, (_, step) => 48 + step)
    .map(pitch => ({ pitch, rise: strength(later, pitch) - strength(before, pitch) }));
  const { pitch, rise } = rises.sort((one, other) => other.rise - one.rise)[0];
  if (rise > 0.08) return pitch;
  return peak(clip(samples, time, time + 0.05)) > peak(before) + 0.05 ? "dull" : "nothing";
}

// Plays a round of the first puzzle, once its tiles' own notes have died away. A ball hits a
// bar at each of three beats, and lands at the fourth.
async function roundOf(letters) {
  const samples = mono(await record(7, async page => {
    await page.type(letters.slice(0, 3));
    await page.wait(3);
    await page.type(letters.slice(3));
    await page.wait(4);
  }));

  return [1, 2, 3, 5, 6, 7].map(count => soundAt(samples, 3.04 + count * beat));
}

// F, G, L and O are tuned to 62, 64, 66 and 69.
test("each word rings out with its tiles' notes", async () => {
  assert.deepEqual(await roundOf("flog"), [62, 69, 64, 66, 69, 64]);
});

test("a broken route is heard to go dull, even on a bar that has just rung", async () => {
  assert.deepEqual(await roundOf("fglo"), [62, 66, "dull", 64, "dull", "dull"]);
});

// The times at which the balls' ticks begin. This skips the tick for the press of the button, which
// is faint, since Chromium's limiter fades in at first.
function onsets(samples) {
  const times = [];
  samples.forEach((sample, at) => {
    if (Math.abs(sample) > 0.02 && at / rate > (times.at(-1) ?? 0) + 0.2) times.push(at / rate);
  });

  return times;
}

test("bare bars tick in even time, each on its own side, and the forest echoes", async () => {
  const ears = await record(4, async page => {
    await page.click("Roll the balls");
    await page.wait(4);
  });

  // Each ball hits three bars, and lands.
  const samples = mono(ears), ticks = onsets(samples);
  assert.equal(ticks.length, 8);
  for (let at = 1; at < 8; at++) assert.ok(Math.abs(ticks[at] - ticks[at - 1] - beat) < 0.002);

  const level = (ear, at) => peak(clip(ear, ticks[at], ticks[at] + 0.05));
  assert.ok(level(ears.left, 0) > 1.3 * level(ears.right, 0), "the left bar is on the left");
  assert.ok(level(ears.right, 4) > 1.3 * level(ears.left, 4), "the right bar is on the right");
  assert.ok(level(samples, 3) < 0.8 * level(samples, 2), "a landing is softer than a hit");
  assert.ok(peak(clip(samples, ticks[7] + 0.15, ticks[7] + 0.3)) > 0.0005, "there's an echo");
});

test("the sound comes back after the browser has suspended it", async () => {
  const ears = await record(4, async page => {
    await page.click("Roll the balls");
    await page.wait(0.6);
    await page.suspendSound();
    await page.wait(3.4);
  });

  assert.equal(onsets(mono(ears)).length, 8);
});

test("the largest puzzle's whole tune is loud enough, and doesn't clip", async () => {
  const { left, right } = await record(24, async page => {
    for (let step = 0; step < 11; step++) await page.click("Next puzzle");
    for (const letter of "sbtoanrcek") {
      await page.type(letter);
      await page.wait(0.1);
    }

    await page.wait(22);
  });

  for (const ear of [left, right]) {
    assert.ok(peak(clip(ear, 20, 24)) > 0.2 && peak(ear) < 1, `the peak is ${peak(ear)}`);
  }
});

test("nothing is heard with the sound off", async () => {
  const ears = await record(4, async page => {
    await page.click("Turn the sound off");
    await page.type("flog");
    await page.wait(4);
  });

  assert.equal(peak(ears.left) + peak(ears.right), 0);
});

// The first puzzle's last ball lands after 2.9 seconds, and its flourish begins a beat later.
for (const time of [0.1, 0.8, 1.5, 3, 3.6, 4.2]) {
  test(`the sound goes off at once, ${time} seconds into a round`, async () => {
    const samples = mono(await record(6, async page => {
      await page.type("flog");
      await page.wait(time);
      await page.click("Turn the sound off");
      await page.wait(6 - time);
    }));

    const after = peak(clip(samples, time + 0.1, 6));
    assert.ok(peak(clip(samples, time - 0.1, time)) > 0.05, "there was something to turn off");
    assert.ok(after < 0.001, `the peak is ${after}`);
  });
}

test("the sound can be turned on again", async () => {
  const samples = mono(await record(2, async page => {
    await page.type("f");
    await page.click("Turn the sound off");
    await page.wait(1);
    await page.click("Turn the sound on");
    await page.type("l");
    await page.wait(1);
  }));

  assert.equal(soundAt(samples, 1), 66);
});

test("Stop calls off the closing flourish", async () => {
  const samples = mono(await record(6, async page => {
    await page.type("flog");
    await page.wait(3);
    await page.click("Stop");
    await page.wait(3);
  }));

  assert.ok(peak(clip(samples, 3.3, 6)) < peak(clip(samples, 3.1, 3.3)), "it grows louder");
});

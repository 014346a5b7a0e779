// Rolls balls down the staircase, one at a time, and sounds what they hit.
//
// A ball leaves the hopper at beat 0, reaches each row at the beat of that number, and lands one
// beat after the last row, just as the next ball sets off.
import ./game
import ./rules/layout
import ./rules/music { Sound }
import ./rules/words { Letter, Verdict }
import ./saves
import ./speaker { Delay, Speaker }

const beat_seconds = 0.36

// The balls lie in their bowls for this long after the last one lands.
const closing_beats = 3.3

// Frames never fall right on a beat. Every sound is put off to this long after its beat, which
// keeps the rhythm even.
const sound_lag = speaker.longest_delay

pub data Ball { turn: Int, beat: F64 }
pub data Hit { key id: Int, bar: Int, sound: Sound }
pub data Landing { key turn: Int, bar: Int, spelling: List<Letter?>, verdict: Verdict }

pub var ball: Ball? = none
pub var hits: List<Hit> = []
pub var landings: List<Landing> = []
var hit_count = 0

pub live turn = @ball?.turn
pub live is_rolling = roll.running
pub live waiting_count = game.readings.size - @landings.size - (if @ball is none { 0 } else { 1 })

// How many of the round's balls have gone by the switch below this stop.
pub fn balls_past(stop: Int) -> Int {
  Ball { turn: current, beat } = @ball else return 0
  is_past = beat > F64(game.staircase.stop(stop).row) + 0.8
  (if is_past { current + 1 } else { current }) % game.readings.size
}

pub fn roll_all() { roll(0, game.readings.size) }

pub fn roll_one(chosen: Int) { roll(chosen, chosen + 1) }

pub fn stop() {
  roll.stop()
  @hits = []
  gather_balls()
}

fn gather_balls() {
  @ball = none
  @landings = []
}

// How far into the music a frame is. `frame` is the browser's time for it, in milliseconds.
data Time { beat: F64, frame: F64 }

// A hidden tab gets no frames, so a long gap counts as a short one and no beat is skipped.
fn next_time(last: Time) -> Time {
  frame = await Window.next_frame()
  Time { beat: last.beat + (frame - last.frame).clamp(0.0, 100.0) / 1000.0 / beat_seconds, frame }
}

action roll(first: Int, end: Int) {
  restart if running

  // This first sound comes straight from the player's press, which is what some browsers insist on.
  play(:tick, 0.0, volume: 0.4)
  gather_balls()
  var next = first
  @ball = Ball { turn: next, beat: 0.0 }
  length = F64(layout.last_row(game.staircase) + 1)
  var now = Time { beat: 0.0, frame: await Window.next_frame() }
  while next < end {
    before = now.beat
    now = await next_time(now)
    play_between(next, before, now.beat)
    if now.beat >= length {
      now.beat -= length
      land(next, delay_after(now.beat))
      next += 1
    }

    @ball = if next < end { Ball { turn: next, beat: now.beat } } else { none }
  }

  has_flourish = game.is_solved and end - first == game.readings.size
  while now.beat < closing_beats {
    before = now.beat
    now = await next_time(now)
    if has_flourish { play_flourish_between(before, now.beat) }
  }

  gather_balls()
}

fn delay_after(beats_late: F64) -> Delay { max(sound_lag - beats_late * beat_seconds, 0.0) }

// The route is read afresh at each hit, so a tile that's moved is heard at once.
fn play_between(current: Int, before: F64, now: F64) {
  reading = game.readings[current]
  for at, bar in reading.route {
    due = F64(game.staircase.bars[bar].row)
    if before < due <= now {
      hit_bar(bar, music.melody(game.puzzle, reading)[at], delay_after(now - due))
    }
  }

  for beat in 0..=layout.last_row(game.staircase) {
    due = F64(beat) + 0.5
    if game.is_solved and before < due <= now {
      play(music.offbeat(game.puzzle, current, beat), delay_after(now - due), volume: 0.2)
    }
  }
}

fn hit_bar(bar: Int, sound: Sound, delay: Delay) {
  pan = layout.center(game.staircase, bar).x / layout.width * 2.0 - 1.0
  play(sound, delay, pan: pan)
  @hit_count += 1
  @hits.push(Hit { id: @hit_count, bar, sound })
  fade_hit(@hit_count)
}

action fade_hit(id: Int) {
  overlap if running

  await sleep(1s)
  @hits.retain(other => other.id != id)
}

fn land(current: Int, delay: Delay) {
  reading = game.readings[current]
  bar = reading.route[reading.route.size - 1]
  @landings.push(Landing {
    turn: current,
    bar,
    spelling: reading.spelling,
    verdict: reading.verdict,
  })

  if reading.verdict == :word {
    for sound in music.cadence(game.puzzle, current) { play(sound, delay, volume: 0.6) }
  } else {
    play(:tick, delay, volume: 0.6)
  }
}

fn play_flourish_between(before: F64, now: F64) {
  for at, sound in music.flourish(game.puzzle) {
    due = 1.0 + F64(at) * 0.15
    if before < due <= now {
      play(sound, delay_after(now - due), volume: 0.4, pan: F64(at) / 8.0 - 0.6)
    }
  }
}

// Lets the player hear a tile's own note as they handle it.
pub fn chime(tile: Letter) {
  play(:ring(music.pitch_of(game.puzzle, tile)), 0.0, volume: 0.55)
}

fn play(sound: Sound, delay: Delay, volume: F64 = 1.0, pan: F64 = 0.0) {
  if not saves.is_muted { Speaker.play(sound, delay, volume, pan) }
}

// The mute button may be this tab's or another's.
task follow_mute {
  restart on saves.is_muted

  Speaker.set_muted(saves.is_muted)
}

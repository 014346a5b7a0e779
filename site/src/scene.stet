// The bars and tiles that are in front of the player, as the hand and the views see them. They're
// the open puzzle's, or in the workshop, the draft's. Whatever a tile does differently in the two
// is decided here.
import ./game
import ./rolling
import ./rules/board { Reading }
import ./rules/staircase { Staircase }
import ./rules/words { Letter }
import ./workshop

pub live tiles: List<Letter> = if workshop.is_open { words.alphabet } else { game.puzzle.tiles }

pub live staircase: Staircase? = if workshop.is_open {
  workshop.draft.staircase()
} else {
  game.staircase
}

pub live letters: List<Letter?> = if workshop.is_open {
  workshop.draft.on_bars()
} else {
  game.board.letters
}

pub live readings: List<Reading> = if workshop.is_open {
  workshop.draft.readings()
} else {
  game.readings
}

// Whatever is picked, carried or remarked on only makes sense until this changes.
pub data Arrangement {
  tiles: List<Letter>,
  staircase: Staircase?,
  letters: List<Letter?>,
  readings: List<Reading>,
}

pub live arrangement = Arrangement {
  tiles: @tiles,
  staircase: @staircase,
  letters: @letters,
  readings: @readings,
}

pub fn bar_of(tile: Letter) -> Int? { @letters.find(some(tile)) }

// The first bare bar at or after `from`, going round to the top if there's none below. `from` may
// be past the end, if another tab has just taken bars from the draft.
pub fn next_bare(from: Int) -> Int? {
  @letters[min(from, @letters.size)..].find(none).map(offset => from + offset)
    else @letters.find(none)
}

// In a puzzle, a tile keeps its slot in the rack while it's on a bar, and a tap there calls it back
// from that bar. But a maker who taps a letter means to use it, wherever it is.
pub fn bar_recalled_from(tile: Letter) -> Int? {
  if workshop.is_open { none } else { bar_of(tile) }
}

// A draft's letters have no notes yet.
pub fn chime(tile: Letter) {
  if not workshop.is_open { rolling.chime(tile) }
}

pub fn place(tile: Letter, bar: Int) {
  if workshop.is_open { workshop.place(tile, bar) } else { place_in_puzzle(tile, bar) }
}

// The balls set off by themselves when the last tile goes down, or the puzzle comes right.
fn place_in_puzzle(tile: Letter, bar: Int) {
  (was_full, was_solved) = (game.is_full, game.is_solved)
  game.place(tile, bar)
  rolling.chime(tile)
  if (game.is_full and not was_full) or (game.is_solved and not was_solved) { rolling.roll_all() }
}

pub fn take_off(bar: Int) {
  if workshop.is_open { workshop.take_off(bar) } else { game.take_off(bar) }
}

pub fn take_back() {
  if workshop.is_open { workshop.take_back() } else { game.take_back() }
}

task stop_balls_for_workshop {
  run while workshop.is_open

  rolling.stop()
}

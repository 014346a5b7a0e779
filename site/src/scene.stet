// The bars and tiles that are in front of the player, as the hand and the views see them. They're
// the open puzzle's, or in the workshop, the draft's.
import ./game
import ./rules/board { Reading }
import ./rules/staircase { Staircase }
import ./rules/words { Letter }
import ./workshop

pub live tiles: List<Letter> = if workshop.is_open { words.alphabet } else { game.puzzle.tiles }

pub live staircase: Staircase? = if workshop.is_open {
  workshop.draft.staircase()
} else {
  game.staircase
}

pub live letters: List<Letter?> = if workshop.is_open {
  workshop.draft.on_bars()
} else {
  game.board.letters
}

pub live readings: List<Reading> = if workshop.is_open {
  workshop.draft.readings()
} else {
  game.readings
}

// Whatever is picked, carried or remarked on only makes sense until this changes.
pub data Arrangement {
  tiles: List<Letter>,
  staircase: Staircase?,
  letters: List<Letter?>,
  readings: List<Reading>,
}

pub live arrangement = Arrangement {
  tiles: @tiles,
  staircase: @staircase,
  letters: @letters,
  readings: @readings,
}

pub fn bar_of(tile: Letter) -> Int? { @letters.find(some(tile)) }

// The first bare bar at or after `from`, going round to the top if there's none below. `from` may
// be past the end, if another tab has just taken bars from the draft.
pub fn next_bare(from: Int) -> Int? {
  @letters[min(from, @letters.size)..].find(none).map(offset => from + offset)
    else @letters.find(none)
}

pub fn place(tile: Letter, bar: Int) {
  if workshop.is_open { workshop.place(tile, bar) } else { game.place(tile, bar) }
}

pub fn take_off(bar: Int) {
  if workshop.is_open { workshop.take_off(bar) } else { game.take_off(bar) }
}

pub fn take_back() {
  if workshop.is_open { workshop.take_back() } else { game.take_back() }
}

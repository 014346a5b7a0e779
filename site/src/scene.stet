// The bars and tiles that are in front of the player, as the hand and the views see them.
import ./game
import ./rules/board { Reading }
import ./rules/staircase { Staircase }
import ./rules/words { Letter }

pub live tiles: List<Letter> = game.puzzle.tiles
pub live staircase: Staircase? = game.staircase
pub live letters: List<Letter?> = game.board.letters
pub live readings: List<Reading> = game.readings

// Whatever is picked, carried or remarked on only makes sense until this changes.
pub data Arrangement { tiles: List<Letter>, staircase: Staircase?, letters: List<Letter?> }

pub live arrangement = Arrangement { tiles: @tiles, staircase: @staircase, letters: @letters }

pub fn bar_of(tile: Letter) -> Int? { @letters.find(some(tile)) }

// The first bare bar at or after `from`, going round to the top if there's none below.
pub fn next_bare(from: Int) -> Int? {
  @letters[from..].find(none).map(offset => from + offset) else @letters.find(none)
}

pub fn place(tile: Letter, bar: Int) { game.place(tile, bar) }

pub fn take_off(bar: Int) { game.take_off(bar) }

pub fn take_back() { game.take_back() }

// The owl's hints. A puzzle may have several answers, so the owl works toward the player's own.
import ./board { Board }
import ./puzzle { Puzzle }
import ./search
import ./words { Letter }

pub data Hint { tile: Letter, bar: Int }

// Returns the same puzzle, with the answer that keeps to the hints that have been `given`, and then
// to as many of the player's tiles as it can.
fn closest_answer(board: Board, given: Board) -> Puzzle {
  claim result.tiles == board.puzzle.tiles and result.staircase == board.puzzle.staircase

  own = board.puzzle
  answers = search.letterings(own.staircase, own.tiles, words.listed)
  best =
    answers.max_by(answer => (agreement(given, answer), agreement(board, answer))) else return own
  checked = Puzzle.of(own.staircase, best) else return own
  if checked.tiles == own.tiles { checked } else { own }
}

fn agreement(board: Board, answer: [Letter]) -> Int {
  answer.count(tile => board.bar_of(tile) == answer.find(tile))
}

// Returns none if the puzzle is solved. `given` is a second board, with just the earlier hints on
// it.
pub fn next_hint(board: Board, given: Board) -> Hint? {
  // A hint always changes the board, and is part of a lettering that completes every route.
  claim if result is some(hint) {
    board.letters[hint.bar] != hint.tile
      and closest_answer(board, given).answer[hint.bar] == hint.tile
  }

  if board.is_solved() { return none }
  for bar, tile in closest_answer(board, given).answer {
    if board.letters[bar] != tile { return Hint { tile, bar } }
  }

  none
}

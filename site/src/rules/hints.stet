// The owl's hints. A puzzle may have several answers, so the owl works toward the player's own.
import ./board { Board }
import ./puzzle { Puzzle }
import ./search
import ./words { Letter }

pub data Hint { tile: Letter, bar: Int }

// Returns the same puzzle, with the answer that suits the player best.
fn closest_answer(board: Board, given: Board) -> Puzzle {
  claim result.tiles == board.puzzle.tiles and result.staircase == board.puzzle.staircase

  own = board.puzzle
  answers = search.letterings(own.staircase, own.tiles, words.listed)
  best = answers.max_by(answer => appeal(answer, board, given)) else return own
  checked = Puzzle.of(own.staircase, best) else return own
  if checked.tiles == own.tiles { checked } else { own }
}

// Earlier hints matter most. After that the owl keeps to the words that the clue was written for,
// since other answers can need rare ones, unless the player is halfway to another.
fn appeal(answer: [Letter], board: Board, given: Board) -> (Int, Int, Bool, Int) {
  in_place = agreement(board, answer)
  is_halfway = 2 * in_place >= answer.size
  fits_clue = words_of(board.puzzle, answer) == words_of(board.puzzle, board.puzzle.answer)
  (agreement(given, answer), if is_halfway { in_place } else { 0 }, fits_clue, in_place)
}

fn words_of(puzzle: Puzzle, answer: [Letter]) -> List<List<Letter>> {
  puzzle.routes.map(route => route.map(bar => answer[bar])).sorted()
}

fn agreement(board: Board, answer: [Letter]) -> Int {
  answer.count(tile => board.bar_of(tile) == answer.find(tile))
}

// Returns none if the puzzle is solved. `given` is a second board, with just the earlier hints on
// it.
pub fn next_hint(board: Board, given: Board) -> Hint? {
  // A hint always changes the board, and is part of a lettering that completes every route.
  claim if result is some(hint) {
    board.letters[hint.bar] != hint.tile
      and closest_answer(board, given).answer[hint.bar] == hint.tile
  }

  if board.is_solved() { return none }
  for bar, tile in closest_answer(board, given).answer {
    if board.letters[bar] != tile { return Hint { tile, bar } }
  }

  none
}

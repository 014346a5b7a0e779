// The owl's hints. A puzzle may have several answers, so the owl works toward the player's own.
import ./board { Board }
import ./search
import ./vocabulary { Vocabulary, is_answer }
import ./words { Letter }

part proofs/hints

pub data Hint { tile: Letter, bar: Int }

// Whether the answer has each tile that's on this board just where it is.
spec fn keeps_to(answer: [Letter], board: Board) -> Bool {
  answer.size == board.letters.size
    and every bar, letter in board.letters { letter is none or letter == answer[bar] }
}

// Whether the board could be solved without moving any tile that's on it.
spec fn can_be_finished(board: Board, list: [Text]) -> Bool {
  any answer: List<Letter> {
    is_answer(answer, board.puzzle, list) and keeps_to(answer, board)
  }
}

// Returns the answer that suits the player best.
fn closest_answer(board: Board, given: Board, vocabulary: Vocabulary) -> List<Letter> {
  require given.puzzle == board.puzzle and vocabulary.puzzle == board.puzzle
  claim is_answer(result, board.puzzle, vocabulary.words)
  claim if can_be_finished(given, vocabulary.words) { keeps_to(result, given) }

  puzzle = board.puzzle
  answers = search.letterings(puzzle.staircase, puzzle.tiles, vocabulary.words)

  // The search misses nothing, so the panic below is never reached.
  prove is_answer(vocabulary.answer, puzzle, vocabulary.words) and answers.has(vocabulary.answer)
  clue_words = puzzle.words_of(puzzle.answer).sorted()
  best = answers.max_by(answer => appeal(answer, board, given, clue_words))
    else panic("a vocabulary always leaves an answer")
  prove every answer in answers { agreement(given, answer) <= agreement(given, best) }
  best
}

// Earlier hints matter most. After that the owl keeps to the words that the clue was written for,
// since other answers can need rare ones, unless the player is halfway to another.
fn appeal(
  answer: [Letter],
  board: Board,
  given: Board,
  clue_words: [Text],
) -> (Int, Int, Bool, Int) {
  in_place = agreement(board, answer)
  is_halfway = 2 * in_place >= answer.size
  fits_clue = board.puzzle.words_of(answer).sorted() == clue_words
  (agreement(given, answer), if is_halfway { in_place } else { 0 }, fits_clue, in_place)
}

// How many of the board's tiles are where the answer has them.
fn agreement(board: Board, answer: [Letter]) -> Int {
  require answer.size == board.letters.size
  claim result <= board.letters.count(letter => letter is not none)
  claim (result == board.letters.count(letter => letter is not none)) == keeps_to(answer, board)

  var count = 0
  for bar, letter in board.letters {
    invariant count <= board.letters[..bar].count(other => other is not none)
    invariant (count == board.letters[..bar].count(other => other is not none))
      == every at in 0..bar { board.letters[at] is none or board.letters[at] == answer[at] }

    if letter == answer[bar] { count += 1 }
  }

  count
}

// The first bar that doesn't have the answer's tile yet.
fn next_hint(board: Board, answer: [Letter], list: [Text]) -> Hint? {
  proved require is_answer(answer, board.puzzle, list)
  claim if result is some(hint) {
    board.letters[hint.bar] != hint.tile and answer[hint.bar] == hint.tile
  } else {
    board.is_solved(list)
  }

  for bar, tile in answer {
    if board.letters[bar] != tile { return Hint { tile, bar } }
  }

  proof any_answer_solves(board, answer, list)
  none
}

// `given` is a second board, with just the earlier hints on it. This marks the next hint there, and
// leaves the caller to move the tile.
pub fn give(board: Board, edit given: Board, vocabulary: Vocabulary) -> Hint? {
  require given.puzzle == board.puzzle and vocabulary.puzzle == board.puzzle
  claim identical(given.puzzle, old given.puzzle)
  claim (result is none) == board.is_solved(vocabulary.words)
  claim if result is some(hint) {
    given.letters[hint.bar] == hint.tile
  } else {
    identical(given, old given)
  }

  // The hint is news to the player, and gives away just one bar of a real answer.
  claim if result is some(hint) {
    board.letters[hint.bar] != hint.tile
      and (any answer: List<Letter> {
        is_answer(answer, board.puzzle, vocabulary.words) and answer[hint.bar] == hint.tile
      })
      and every bar, letter in given.letters {
        bar == hint.bar or letter is none or letter == (old given.letters)[bar]
      }
  }

  // Whatever a save had marked, the marks that are showing after a hint can all be followed.
  claim if result is not none { can_be_finished(given, vocabulary.words) }

  // The owl never takes back a hint, or gives one that can't be followed along with the others.
  claim if can_be_finished(old given, vocabulary.words) {
    can_be_finished(given, vocabulary.words)
      and every bar, letter in old given.letters { letter is none or given.letters[bar] == letter }
  }

  if board.is_solved(vocabulary.words) { return none }
  answer = closest_answer(board, given, vocabulary)
  hint = try next_hint(board, answer, vocabulary.words)

  // Marks only fit no answer if the save was edited, or a word no longer counts.
  keep_only(answer, edit given)
  given.place(hint.tile, hint.bar)
  hint
}

fn keep_only(answer: [Letter], edit given: Board) {
  require answer.size == given.letters.size
  claim identical(given.puzzle, old given.puzzle)
  claim every bar, letter in old given.letters {
    given.letters[bar] == if letter == answer[bar] { letter } else { none }
  }

  for bar, tile in answer {
    if given.letters[bar] != tile { given.take_off(bar) }
  }
}

// Before any hint has been given, there's an answer to keep to.
pub proof fn a_bare_board_can_be_finished(vocabulary: Vocabulary) {
  claim can_be_finished(Board(vocabulary.puzzle), vocabulary.words)
}

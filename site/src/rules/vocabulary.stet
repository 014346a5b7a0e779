// The words that count in one puzzle, for a player who may have struck some out.
import ./puzzle { Puzzle }
import ./search
import ./struck { Struck }
import ./words { Letter }

// `spared` has the struck words that count all the same, since the puzzle needs them.
pub type Vocabulary {
  pub readonly puzzle: Puzzle,
  pub readonly words: List<Text>,
  pub readonly spared: List<Text>,
  pub readonly answer: List<Letter>,
}
  // Whatever is struck, the puzzle's tiles can still complete all its routes together.
  claim is_answer(@answer, @puzzle, @words)

// Whether this puts the puzzle's tiles on its bars so that every route is one of the list's words.
pub spec fn is_answer(letters: [Letter], puzzle: Puzzle, list: [Text]) -> Bool {
  search.is_lettering(letters, puzzle.staircase, puzzle.tiles, list)
}

pub fn Vocabulary.new(take puzzle: Puzzle, struck: Struck) -> Vocabulary {
  claim identical(result.puzzle, puzzle)
  claim every word: Text {
    result.words.has(word)
      == (words.listed.has(word) and (not struck.words.has(word) or result.spared.has(word)))
  }

  claim if struck.words.is_empty() { result.words == words.listed and result.spared.is_empty() }

  // No struck word counts in a puzzle that can be done without them.
  claim every letters: List<Letter> {
    if is_answer(letters, puzzle, words.listed.filter(word => not struck.words.has(word))) {
      result.spared.is_empty()
    }
  }

  // Otherwise, no answer gets by with fewer.
  claim every letters: List<Letter> {
    if is_answer(letters, puzzle, words.listed) {
      result.spared.size <= struck_in(letters, puzzle, struck).size
    }
  }

  answer = least_struck_answer(puzzle, struck)
  spared = struck_in(answer, puzzle, struck)
  counted = words.listed.filter(word => not struck.words.has(word) or spared.has(word))
  Vocabulary { puzzle, words: counted, spared, answer }
}

// A tie goes to the puzzle's own answer, which its clue was written for.
fn least_struck_answer(puzzle: Puzzle, struck: Struck) -> List<Letter> {
  claim is_answer(result, puzzle, words.listed)
  claim every letters: List<Letter> {
    if is_answer(letters, puzzle, words.listed) {
      struck_in(result, puzzle, struck).size <= struck_in(letters, puzzle, struck).size
    }
  }

  if struck_in(puzzle.answer, puzzle, struck).is_empty() { return puzzle.answer }
  search.letterings(puzzle.staircase, puzzle.tiles, words.listed)
      .min_by(answer => (struck_in(answer, puzzle, struck).size, answer != puzzle.answer))
    else panic("the puzzle's own answer is always found")
}

// The struck words that the routes spell, with these letters on the bars.
fn struck_in(letters: [Letter], puzzle: Puzzle, struck: Struck) -> List<Text> {
  require letters.size == puzzle.answer.size

  puzzle.routes
    .map(route => route.map(bar => letters[bar]).utf8_lossy())
    .filter(word => struck.words.has(word))
}

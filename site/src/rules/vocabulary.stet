// The words that count in one puzzle, for a player who may have struck some out.
import ./board { Board }
import ./puzzle { Puzzle }
import ./search
import ./struck { Struck }
import ./words { Letter }

part proofs/vocabulary

// `spared` has the struck words that count all the same, since the puzzle needs them. `answer` is
// one way to solve it with `words`, which the puzzle's own may no longer be.
pub type Vocabulary {
  pub readonly puzzle: Puzzle,
  pub readonly words: List<Text>,
  pub readonly spared: List<Text>,
  pub readonly answer: List<Letter>,
}
  // Whatever is struck, the puzzle's tiles can still complete all its routes together.
  claim is_answer(@answer, @puzzle, @words)

// Whether this puts the puzzle's tiles on its bars so that every route is one of the list's words.
pub spec fn is_answer(letters: [Letter], puzzle: Puzzle, list: [Text]) -> Bool {
  search.is_lettering(letters, puzzle.staircase, puzzle.tiles, list)
}

spec fn unstruck(struck: Struck) -> [Text] {
  words.listed.filter(word => not struck.words.has(word))
}

// A tie goes to the set with more of the clue's words, and then to the first in alphabetical order.
spec fn wins_tie(chosen: [Text], other: [Text], puzzle: Puzzle) -> Bool {
  clue_words = puzzle.words_of(puzzle.answer)
  lead = chosen.count(word => clue_words.has(word)) - other.count(word => clue_words.has(word))
  lead > 0 or (lead == 0 and chosen.sorted().join(" ") <= other.sorted().join(" "))
}

pub fn Vocabulary.new(take puzzle: Puzzle, struck: Struck) -> Vocabulary {
  claim identical(result.puzzle, puzzle)
  claim every word: Text {
    result.words.has(word)
      == (words.listed.has(word) and (not struck.words.has(word) or result.spared.has(word)))
  }

  claim if struck.words.is_empty() { result.words == words.listed and result.spared.is_empty() }

  // No struck word counts in a puzzle that can be done without them.
  claim every letters: List<Letter> {
    if is_answer(letters, puzzle, unstruck(struck)) { result.spared.is_empty() }
  }

  // Otherwise, no answer gets by with fewer.
  claim every letters: List<Letter> {
    if is_answer(letters, puzzle, words.listed) {
      result.spared.size <= struck_in(letters, puzzle, struck).size
    }
  }

  // And none that gets by with as few has a better right to them.
  claim every letters: List<Letter> {
    if is_answer(letters, puzzle, words.listed)
        and struck_in(letters, puzzle, struck).size == result.spared.size {
      wins_tie(result.spared, struck_in(letters, puzzle, struck), puzzle)
    }
  }

  prove every letters: List<Letter> {
    if is_answer(letters, puzzle, unstruck(struck)) {
      is_answer(letters, puzzle, words.listed) and struck_in(letters, puzzle, struck).is_empty()
    }
  } by {
    if is_answer(letters, puzzle, unstruck(struck)) {
      spells_no_struck_word(letters, puzzle, struck)
    }
  }

  answer = least_struck_answer(puzzle, struck)
  spared = struck_in(answer, puzzle, struck)
  Vocabulary { puzzle, words: counted(words.listed, struck, spared), spared, answer }
}

// Whether one of the words that the puzzle's clue was written for doesn't count.
pub fn Vocabulary.lacks_a_clue_word(self) -> Bool {
  claim result == not is_answer(@puzzle.answer, @puzzle, @words)
  claim if result { @answer != @puzzle.answer }

  @puzzle.words_of(@puzzle.answer).any(word => not @words.has(word))
}

fn counted(list: [Text], struck: Struck, spared: [Text]) -> List<Text> {
  claim every word: Text {
    result.has(word) == (list.has(word) and (not struck.words.has(word) or spared.has(word)))
  }

  claim if struck.words.is_empty() { result == list }

  list.filter(word => not struck.words.has(word) or spared.has(word))
}

fn least_struck_answer(puzzle: Puzzle, struck: Struck) -> List<Letter> {
  claim is_answer(result, puzzle, words.listed)
  claim every letters: List<Letter> {
    if is_answer(letters, puzzle, words.listed) {
      struck_in(result, puzzle, struck).size <= struck_in(letters, puzzle, struck).size
    }
  }

  claim every letters: List<Letter> {
    if is_answer(letters, puzzle, words.listed)
        and struck_in(letters, puzzle, struck).size == struck_in(result, puzzle, struck).size {
      wins_tie(struck_in(result, puzzle, struck), struck_in(letters, puzzle, struck), puzzle)
    }
  }

  if struck_in(puzzle.answer, puzzle, struck).is_empty() { return puzzle.answer }
  clue_words = puzzle.words_of(puzzle.answer)
  answers = search.letterings(puzzle.staircase, puzzle.tiles, words.listed)
  best = answers.min_by(answer => cost_to_spare(struck_in(answer, puzzle, struck), clue_words))
    else panic("the puzzle's own answer is always found")

  // It wins each tie among the answers that were found, and the search misses none.
  prove every answer in answers {
    if struck_in(answer, puzzle, struck).size == struck_in(best, puzzle, struck).size {
      wins_tie(struck_in(best, puzzle, struck), struck_in(answer, puzzle, struck), puzzle)
    }
  }

  best
}

// A space comes before any letter, so the joined words compare as they would one by one.
fn cost_to_spare(needed: [Text], clue_words: [Text]) -> (Int, Int, Text) {
  (needed.size, -needed.count(word => clue_words.has(word)), needed.sorted().join(" "))
}

// The struck words that the routes spell, with these letters on the bars.
fn struck_in(letters: [Letter], puzzle: Puzzle, struck: Struck) -> List<Text> {
  require letters.size == puzzle.answer.size
  claim if struck.words.is_empty() { result.is_empty() }
  claim every word in words.listed {
    if struck.words.has(word)
        and (any route in puzzle.routes {
          words.spells(route.map(bar => some(letters[bar])), word)
        }) {
      result.has(word)
    }
  }

  claim result.size == puzzle.words_of(letters).count(word => struck.words.has(word))

  puzzle.words_of(letters).filter(word => struck.words.has(word))
}

// Nobody wins with a word that they've struck, in a puzzle that could be done without any.
pub proof fn no_struck_word_wins(board: Board, struck: Struck, other_way: List<Letter>) {
  require is_answer(other_way, board.puzzle, unstruck(struck))
  claim if Vocabulary(board.puzzle, struck) returns vocabulary {
    if board.is_solved(vocabulary.words) {
      every route in board.puzzle.routes {
        every word in struck.words { not words.spells(board.spelling(route), word) }
      }
    }
  }

  if Vocabulary(board.puzzle, struck) returns vocabulary {
    prove vocabulary.spared.is_empty()
    wins_only_with_the_list(board, vocabulary.words, struck)
  }
}

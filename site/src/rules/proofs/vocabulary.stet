// Why a struck word doesn't count in a puzzle that can be done without any.
part of vocabulary

proof fn spells_no_struck_word(letters: [Letter], puzzle: Puzzle, struck: Struck) {
  require is_answer(letters, puzzle, unstruck(struck))
  claim is_answer(letters, puzzle, words.listed) and struck_in(letters, puzzle, struck).is_empty()

  prove every route in puzzle.routes {
    not struck.words.has(route.map(bar => letters[bar]).utf8_lossy())
  }
}

// A route spells one word at most, so it can't spell a struck one as well as one from the list.
proof fn wins_only_with_the_list(board: Board, list: [Text], struck: Struck) {
  require every word in list { not struck.words.has(word) }
  claim if board.is_solved(list) {
    every route in board.puzzle.routes {
      every word in struck.words { not words.spells(board.spelling(route), word) }
    }
  }

  prove every route in board.puzzle.routes {
    every word in struck.words {
      every other in list {
        if words.spells(board.spelling(route), word)
            and words.spells(board.spelling(route), other) {
          word.bytes == other.bytes
        }
      }
    }
  }
}

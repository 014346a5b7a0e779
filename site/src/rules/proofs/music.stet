// Why no two words play the same notes.
part of music

spec fn notes_along(board: Board, route: [Int]) -> [Sound] {
  route.map(bar => sound_of(board.puzzle, board.letters[bar], false))
}

spec fn is_lettered(board: Board, route: [Int]) -> Bool {
  every bar in route {
    0 <= bar < board.letters.size and board.letters[bar] is not none
  }
}

proof fn word_rings_its_bars(board: Board, reading: Reading) {
  require every bar in reading.route { 0 <= bar < board.letters.size }
  require reading.spelling == board.spelling(reading.route) and reading.verdict == :word
  require every letter in reading.spelling { letter is not none }
  claim is_lettered(board, reading.route)
  claim if melody(board.puzzle, reading) returns notes {
    notes == notes_along(board, reading.route)
  }
}

proof fn notes_tell_routes_apart(board: Board, first: [Int], second: [Int]) {
  require is_lettered(board, first) and is_lettered(board, second)
  claim if notes_along(board, first) == notes_along(board, second) { first == second }
}

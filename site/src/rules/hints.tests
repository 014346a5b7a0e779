import random
import ./levels
import ./trail

test "a hint follows the answer that the player has begun" {
  puzzle = levels.level(1).puzzle
  expect next_hint(Board.restored(puzzle, "l..."), Board(puzzle)) == Hint { tile: 'f', bar: 1 }
  expect next_hint(Board.restored(puzzle, "f..."), Board(puzzle)) == Hint { tile: 'l', bar: 1 }
  expect next_hint(Board.restored(puzzle, "lfog"), Board(puzzle)) is none
}

test "a hint never goes back on an earlier one" {
  puzzle = levels.level(1).puzzle
  given = Board.restored(puzzle, "f...")
  expect next_hint(Board.restored(puzzle, "lfo."), given) == Hint { tile: 'f', bar: 0 }
}

test "hints alone finish a puzzle from a muddle, within one for each bar" {
  number = each(1..=trail.clearings.size)
  puzzle = levels.level(number).puzzle
  var muddle = copy puzzle.tiles, rng = random.new(number)
  rng.shuffle(edit muddle)
  var board = Board.restored(puzzle, muddle.utf8_lossy()), given = Board(puzzle)
  for _ in puzzle.tiles {
    hint = next_hint(board, given) else break
    board.place(hint.tile, hint.bar)
    given.place(hint.tile, hint.bar)
  }

  expect board.is_solved()
}

// Lantern Path's clue is for MOTH and SNAKE, but its tiles also make MONK, MOTS and HEARS.
test "hints lead to the clue's words, unless the player is halfway to others" {
  puzzle = levels.level(10).puzzle
  expect closest_answer(Board.restored(puzzle, "h"), Board(puzzle)).answer == "smnoatrkhe".bytes
  expect closest_answer(Board.restored(puzzle, "hmeoan"), Board(puzzle)).answer[..6]
    == "hmeoan".bytes
}

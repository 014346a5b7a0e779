import random
import ./levels
import ./trail

test "a hint follows the answer that the player has begun" {
  puzzle = levels.level(1).puzzle
  expect next_hint(Board.restored(puzzle, "l..."), Board(puzzle)) == Hint { tile: 'f', bar: 1 }
  expect next_hint(Board.restored(puzzle, "f..."), Board(puzzle)) == Hint { tile: 'l', bar: 1 }
  expect next_hint(Board.restored(puzzle, "lfog"), Board(puzzle)) is none
}

test "a hint never goes back on an earlier one" {
  puzzle = levels.level(1).puzzle
  given = Board.restored(puzzle, "f...")
  expect next_hint(Board.restored(puzzle, "lfo."), given) == Hint { tile: 'f', bar: 0 }
}

test "hints alone finish a puzzle from a muddle, within one for each bar" {
  number = each(1..=trail.clearings.size)
  puzzle = levels.level(number).puzzle
  var muddle = copy puzzle.tiles, rng = random.new(number)
  rng.shuffle(edit muddle)
  var board = Board.restored(puzzle, muddle.utf8_lossy()), given = Board(puzzle)
  for _ in puzzle.tiles {
    hint = next_hint(board, given) else break
    board.place(hint.tile, hint.bar)
    given.place(hint.tile, hint.bar)
  }

  expect board.is_solved()
}

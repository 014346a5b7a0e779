import random
import ./levels
import ./puzzle { Puzzle }
import ./samples { any_puzzle }
import ./struck { Struck }
import ./trail

fn whole_list(puzzle: Puzzle) -> Vocabulary { Vocabulary(puzzle, Struck {}) }

fn hint_for(board: Board, earlier: Board) -> Hint? {
  var given = copy earlier
  give(board, edit given, whole_list(board.puzzle))
}

// Places up to `count` hints, and stops early if the puzzle is solved.
fn follow_hints(edit board: Board, edit given: Board, count: Int, struck: Struck = Struck {}) {
  vocabulary = Vocabulary(board.puzzle, struck)
  for _ in 0..count {
    hint = give(board, edit given, vocabulary) else return
    board.place(hint.tile, hint.bar)
  }
}

test "a hint follows the answer that the player has begun" {
  puzzle = levels.level(1).puzzle
  expect hint_for(Board.restored(puzzle, "l..."), Board(puzzle)) == Hint { tile: 'f', bar: 1 }
  expect hint_for(Board.restored(puzzle, "f..."), Board(puzzle)) == Hint { tile: 'l', bar: 1 }
  expect hint_for(Board.restored(puzzle, "lfog"), Board(puzzle)) is none
}

test "a hint never goes back on an earlier one" {
  puzzle = levels.level(1).puzzle
  given = Board.restored(puzzle, "f...")
  expect hint_for(Board.restored(puzzle, "lfo."), given) == Hint { tile: 'f', bar: 0 }
}

test "hints alone finish a puzzle from a muddle, within one for each bar" {
  number = each(1..=trail.clearings.size)
  puzzle = levels.level(number).puzzle
  var muddle = copy puzzle.tiles, rng = random.new(number)
  rng.shuffle(edit muddle)
  var board = Board.restored(puzzle, muddle.utf8_lossy()), given = Board(puzzle)
  follow_hints(edit board, edit given, puzzle.tiles.size)
  expect board.is_solved(words.listed)
}

// Each pair picks a tile and a bar.
fn muddled(puzzle: Puzzle, moves: [(u8, u8)]) -> Board {
  var board = Board(puzzle)
  for (tile, bar) in moves {
    board.place(puzzle.tiles[Int(tile) % puzzle.tiles.size], Int(bar) % puzzle.tiles.size)
  }

  board
}

test "hints finish any shape, though the player has undone the first of them" (
  choice: u8,
  before: [(u8, u8); 9],
  after: [(u8, u8); 9],
) {
  puzzle = any_puzzle(choice)
  var board = muddled(puzzle, before), given = Board(puzzle)
  follow_hints(edit board, edit given, 2)
  board = muddled(puzzle, after)
  follow_hints(edit board, edit given, puzzle.tiles.size)
  expect board.is_solved(words.listed)
}

test "hints finish a puzzle whose earlier marks make no sense" (choice: u8, marks: [(u8, u8); 9]) {
  puzzle = any_puzzle(choice)
  var board = Board(puzzle), given = muddled(puzzle, marks)
  follow_hints(edit board, edit given, puzzle.tiles.size)
  expect board.is_solved(words.listed)
}

test "the owl doesn't take back its own hint, after marks that fit no answer" {
  puzzle = levels.level(7).puzzle
  var board = Board(puzzle), given = Board.restored(puzzle, "de....sg")
  follow_hints(edit board, edit given, 1)
  first = board.letters[0]
  follow_hints(edit board, edit given, 7)
  expect board.letters[0] == first and board.is_solved(words.listed)
}

fn answer_after(puzzle: Puzzle, letters: Str) -> List<Letter> {
  closest_answer(Board.restored(puzzle, letters), Board(puzzle), whole_list(puzzle))
}

// Lantern Path's clue is for MOTH and SNAKE, but its tiles also make MONK, MOTS and HEARS.
test "hints lead to the clue's words, unless the player is halfway to others" {
  puzzle = levels.level(10).puzzle
  expect answer_after(puzzle, "h") == "smnoatrkhe".bytes
  expect answer_after(puzzle, "hmeoan")[..6] == "hmeoan".bytes
}

test "halfway is five tiles of ten, and not four" {
  puzzle = levels.level(10).puzzle
  expect answer_after(puzzle, "hmeo") == "smnoatrkhe".bytes
  expect answer_after(puzzle, "hmeoa") == "hmeoantrks".bytes
}

// Each pick strikes a word that the owl had been leading to.
test "hints finish any shape, though words are struck after the first of them" (
  choice: u8,
  before: [(u8, u8); 9],
  picks: [u8; 2],
) {
  puzzle = any_puzzle(choice)
  var board = muddled(puzzle, before), given = Board(puzzle)
  follow_hints(edit board, edit given, 4)
  planned = puzzle.words_of(closest_answer(board, given, whole_list(puzzle))).sorted()
  struck = Struck { words: Set.of(picks.map(pick => planned[Int(pick) % planned.size])) }
  follow_hints(edit board, edit given, puzzle.tiles.size, struck: struck)
  expect board.is_solved(Vocabulary(puzzle, struck).words)
}

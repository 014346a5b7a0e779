import ./board { Board }
import ./puzzle { Puzzle }
import ./trail

fn orderings(letters: [Letter]) -> List<List<Letter>> {
  if letters.is_empty() { return [[]] }
  letters.flat_map(first => {
    orderings(letters.filter(letter => letter != first)).map(rest => [first] + rest)
  })
}

test "the search finds just what trying every arrangement of the tiles does" {
  puzzle = Puzzle.drawn(trail.clearings[each(0..4)].drawing) else panic("it's a puzzle")
  solving = orderings(puzzle.tiles)
    .filter(letters => Board.restored(puzzle, letters.utf8_lossy()).is_solved(words.listed))
  expect letterings(puzzle.staircase, puzzle.tiles, words.listed) == solving
  expect letterings(puzzle.staircase, puzzle.tiles, words.listed, limit: 1) == solving[..1]
}

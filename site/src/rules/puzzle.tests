fn lettered(left: Str, right: Str) -> Puzzle? {
  Puzzle.drawn([`  *`, ` / \`, "{left}   {right}", ` \ /`, `  o`, `  |`, `  g`].join("\n"))
}

test "a puzzle's tiles are its answer's letters, in the alphabet's order" {
  expect lettered("l", "f")?.tiles == "fglo".bytes
}

test "there's no puzzle whose answer misses a word, or has two tiles alike" {
  expect lettered("f", "x") is none
  expect lettered("x", "f") is none
  expect lettered("f", "f") is none
}

// No track leads to the last bar, so no word has a say in what's on it.
test "a tile is a small letter, even on a bar that no route crosses" {
  (mark, is_allowed) = each(("z", true), (".", false), ("Z", false))
  expect (Puzzle.drawn("*\n|\nf\n|\no\n|\ng {mark}") is not none) == is_allowed
}

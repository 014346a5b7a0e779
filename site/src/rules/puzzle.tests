fn lettered(left: Str, right: Str) -> Puzzle? {
  Puzzle.drawn([`  *`, ` / \`, "{left}   {right}", ` \ /`, `  o`, `  |`, `  g`].join("\n"))
}

test "a puzzle's tiles are its answer's letters, in the alphabet's order" {
  expect lettered("l", "f")?.tiles == "fglo".bytes
}

test "there's no puzzle whose answer misses a word, or has two tiles alike" {
  expect lettered("f", "x") is none
  expect lettered("x", "f") is none
  expect lettered("f", "f") is none
}

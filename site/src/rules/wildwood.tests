import crc

test "every familiar word is a listed one" {
  listed = Set.of(words.listed)
  expect familiar.all(word => listed.has(word))
}

// The search is exhaustive, so a shape that's lettered for one seed is lettered for all of them.
test "every shape grows puzzles, and they differ from one number to the next" {
  shape = each(0..shapes.drawings.size)
  racks = List.filled_by(6, round => puzzle(13 + shape + round * shapes.drawings.size).tiles)
  expect Set.of(racks).size >= 5
}

test "the clue names the letters that the answer's words begin with" {
  fork = Puzzle.drawn([`  *`, ` / \`, `l   f`, ` \ /`, `  o`, `  |`, `  g`].join("\n"))
  expect fork.map(grown => clue(grown)) == "Try words that begin with F or L."
}

// One word more or less may change only a few puzzles, far past those that levels.tests looks at.
test "the words that puzzles are grown from stay the same" {
  expect familiar.size == 1904 and crc.crc32(0, familiar.sorted().join(" ")) == 4_084_818_330
}

import ./levels
import ./shapes
import ./trail

fn vocabulary_of(number: levels.Number, struck: Str) -> Vocabulary {
  Vocabulary(levels.level(number).puzzle, Struck { words: Set.of(words.words_in(struck)) })
}

test "with nothing struck, every listed word counts" {
  expect vocabulary_of(each(1, 8, 13), "").words == words.listed
}

// The Burrows' clue is for MOLE, MILE, MINE, PILE, PINE and PANE.
test "no word is spared while there's an answer without any, though it isn't the clue's" {
  struck = each("pone", "mole", "pine", "mole pone")
  vocabulary = vocabulary_of(8, struck)
  expect vocabulary.spared == []
  expect words.listed.filter(word => not vocabulary.words.has(word)).join(" ") == struck
}

// Every answer to The Burrows has MOLE, POLE or PONE, and only one of them.
test "a puzzle that's left with no answer gets back the fewest words, and the clue's in a tie" {
  expect vocabulary_of(1, "fog fatso").spared == ["fog"]
  expect not vocabulary_of(1, "fog fatso").words.has("fatso")
  expect vocabulary_of(1, "fog log").spared == ["fog", "log"]
  expect vocabulary_of(8, "mole pole pone").spared == ["mole"]
  expect vocabulary_of(8, "mole pole pone pine").spared == ["pone"]
}

test "with every word struck, just the clue's count" {
  puzzle = levels.level(8).puzzle
  vocabulary = Vocabulary(puzzle, Struck { words: Set.of(words.listed) })
  expect vocabulary.words.sorted().join(" ") == "mile mine mole pane pile pine"
}

// Each number strikes a word from one of the puzzle's answers.
test "there's always an answer, and none without any one of the spared words" (
  choice: u8,
  picks: [u8; 4],
) {
  puzzle = levels.level(1 + Int(choice) % (trail.clearings.size + shapes.drawings.size)).puzzle
  used = search.letterings(puzzle.staircase, puzzle.tiles, words.listed)
    .flat_map(answer => puzzle.routes.map(route => route.map(bar => answer[bar]).utf8_lossy()))
  struck = Struck { words: Set.of(picks.map(pick => used[Int(pick) % used.size])) }
  vocabulary = Vocabulary(puzzle, struck)
  expect search.letterings(puzzle.staircase, puzzle.tiles, vocabulary.words) != []
  for word in struck.words {
    without = vocabulary.words.filter(other => other != word)
    expect vocabulary.words.has(word)
      == search.letterings(puzzle.staircase, puzzle.tiles, without).is_empty()
  }
}

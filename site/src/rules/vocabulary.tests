import random
import ./levels
import ./samples { any_puzzle, shape_count }

fn vocabulary_of(number: levels.Number, struck: Str) -> Vocabulary {
  Vocabulary(levels.level(number).puzzle, Struck { words: Set.of(words.words_in(struck)) })
}

test "with nothing struck, every listed word counts" {
  expect vocabulary_of(each(1, 8, 13), "").words == words.listed
}

// The Burrows' clue is for MOLE, MILE, MINE, PILE, PINE and PANE.
test "no word is spared while there's an answer without any, though it isn't the clue's" {
  struck = each("pone", "mole", "pine", "mole pone")
  vocabulary = vocabulary_of(8, struck)
  expect vocabulary.spared == []
  expect words.listed.filter(word => not vocabulary.words.has(word)).join(" ") == struck
}

// Every answer to The Burrows has MOLE, POLE or PONE, and only one of them.
test "a puzzle that's left with no answer gets back the fewest words, and the clue's in a tie" {
  expect vocabulary_of(1, "fog fatso").spared == ["fog"]
  expect not vocabulary_of(1, "fog fatso").words.has("fatso")
  expect vocabulary_of(1, "fog log").spared == ["fog", "log"]
  expect vocabulary_of(8, "mole pole pone").spared == ["mole"]
  expect vocabulary_of(8, "mole pole pone pine").spared == ["pole"]
}

test "with every word struck, just the clue's count" {
  puzzle = levels.level(8).puzzle
  vocabulary = Vocabulary(puzzle, Struck { words: Set.of(words.listed) })
  expect vocabulary.words.sorted().join(" ") == "mile mine mole pane pile pine"
}

// Each number strikes a word from one of the puzzle's answers.
test "there's always an answer, and none without any one of the spared words" (
  choice: u8,
  picks: [u8; 4],
) {
  puzzle = any_puzzle(choice)
  used = search.letterings(puzzle.staircase, puzzle.tiles, words.listed)
    .flat_map(answer => words_on(puzzle, answer))
  struck = Struck { words: Set.of(picks.map(pick => used[Int(pick) % used.size])) }
  vocabulary = Vocabulary(puzzle, struck)
  expect search.letterings(puzzle.staircase, puzzle.tiles, vocabulary.words) != []
  for word in struck.words {
    without = vocabulary.words.filter(other => other != word)
    expect vocabulary.words.has(word)
      == search.letterings(puzzle.staircase, puzzle.tiles, without).is_empty()
  }
}

fn words_on(puzzle: Puzzle, answer: [Letter]) -> List<Text> {
  puzzle.routes.map(route => route.map(bar => answer[bar]).utf8_lossy())
}

// This goes through every set of the struck words, where the code goes through the answers.
fn fairest_to_spare(struck: [Text], answers: [List<Text>], clue_words: [Text]) -> List<Text> {
  var sets: List<List<Text>> = [[]]
  for word in struck.sorted() { sets += sets.map(set => set + [word]) }
  sets.retain(set => answers.any(used => used.all(word => set.has(word) or not struck.has(word))))
  fewest = sets.map(set => set.size).min()
  sets.retain(set => set.size == fewest)
  most = sets.map(set => set.count(word => clue_words.has(word))).max()
  sets.retain(set => set.count(word => clue_words.has(word)) == most)
  sets.min() else panic("sparing them all leaves an answer")
}

// Ties need a struck word in every answer, so each word comes from one that has none yet, if it
// can.
test "the words that are spared are the ones that trying every set would choose" {
  number = each(1..=shape_count)
  puzzle = levels.level(number).puzzle
  answers = search.letterings(puzzle.staircase, puzzle.tiles, words.listed)
    .map(answer => words_on(puzzle, answer))
  var rng = random.new(number)
  for _ in 0..4 {
    var struck = Struck {}
    for _ in 0..7 {
      untouched = answers.filter(used => not used.any(word => struck.words.has(word)))
      used = untouched.first() else answers[rng.below(answers.size)]
      struck.words.add(used[rng.below(used.size)])
      expect Vocabulary(puzzle, struck).spared.sorted()
        == fairest_to_spare(struck.words.keys(), answers, words_on(puzzle, puzzle.answer))
    }
  }
}

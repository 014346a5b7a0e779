import ./board { Board, as_text }
import ./puzzle { Puzzle }
import ./words

// Each clue was written for these words.
const intended = [
  "fog log",
  "box bog fox fog",
  "boat boar oat oar",
  "bark back lark lack",
  "cane cave crane crave",
  "stake stare snake snare",
  "song sing side ring ride",
  "mole mile mine pile pine pane",
  "dusk dark dare bark bare bite",
  "moth more mare make snare snake",
  "spore shore share shade glare glade",
  "stone store stork stare stark stack bare bark back",
]

test "every clearing's tiles complete it, with the words that were meant" {
  expect clearings.size == intended.size
  for at, clearing in clearings {
    puzzle = Puzzle.drawn(clearing.drawing) else panic("{clearing.name} can't be completed")
    board = Board.restored(puzzle, puzzle.answer.utf8_lossy())
    expect board.is_solved(words.listed) and board.rack().is_empty()
    spelled = board.readings(words.listed).map(reading => as_text(reading.spelling))
    expect spelled.sorted().join(" ") == intended[at].words().list().sorted().join(" ")
  }
}

// Every puzzle has a number, which is its place along the trail or in the wildwood beyond.
import ./puzzle { Puzzle }
import ./trail
import ./wildwood

// The limit only keeps a damaged save from overflowing.
pub type Number = Int where 1 <= it <= 1_000_000

pub data Level { number: Number, name: Text, clue: Text, puzzle: Puzzle }

pub fn level(number: Number) -> Level {
  clearing = trail.clearings.get(number - 1) else return wild_level(number)
  puzzle = Puzzle.drawn(clearing.drawing) else panic("{clearing.name} can't be completed")
  Level { number, name: clearing.name, clue: clearing.clue, puzzle }
}

fn wild_level(number: Number) -> Level {
  puzzle = wildwood.puzzle(number)
  Level { number, name: wildwood.name(number), clue: wildwood.clue(puzzle), puzzle }
}

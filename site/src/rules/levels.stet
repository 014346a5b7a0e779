// Every puzzle has a number, which is its place along the trail.
import ./puzzle { Puzzle }
import ./trail

pub type Number = Int where 1 <= it <= trail.clearings.size

pub data Level { number: Number, name: Text, clue: Text, puzzle: Puzzle }

pub fn level(number: Number) -> Level {
  clearing = trail.clearings[number - 1]
  puzzle = Puzzle.drawn(clearing.drawing) else panic("{clearing.name} can't be completed")
  Level { number, name: clearing.name, clue: clearing.clue, puzzle }
}

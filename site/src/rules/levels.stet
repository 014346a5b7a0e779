// A puzzle has a number, which is its place along the trail or in the wildwood beyond, unless it
// was made in the workshop. Then it has its link's code.
import ./made { Made }
import ./puzzle { Puzzle }
import ./trail
import ./wildwood

// The limit only keeps a damaged save from overflowing.
pub type Number = Int where 1 <= it <= 1_000_000

pub type Id = numbered(Number) | made(code: Text)

pub data Level { id: Id, name: Text, clue: Text, puzzle: Puzzle }

// The number of the puzzle that's this many further on, which a made puzzle doesn't have.
pub fn Level.neighbor(self, offset: Int) -> Number? {
  :numbered(number) = @id else return none
  Number.of(number + offset)
}

// Returns none for a made puzzle that no longer works.
pub fn from_id(id: Id) -> Level? {
  match id {
    :numbered(number) => level(number)
    :made(code) => from_code(code)
  }
}

// Returns none unless the workshop could have shared this code.
pub fn from_code(code: Str) -> Level? {
  made = try Made.from_code(code)
  Level { id: :made(code), name: made.name, clue: made.clue, puzzle: made.puzzle }
}

pub fn level(number: Number) -> Level {
  clearing = trail.clearings.get(number - 1) else return wild_level(number)
  puzzle = Puzzle.drawn(clearing.drawing) else panic("{clearing.name} can't be completed")
  Level { id: :numbered(number), name: clearing.name, clue: clearing.clue, puzzle }
}

fn wild_level(number: Number) -> Level {
  puzzle = wildwood.puzzle(number)
  Level { id: :numbered(number), name: wildwood.name(number), clue: wildwood.clue(puzzle), puzzle }
}

// What a ball plays. A puzzle's tiles are tuned to a pentatonic scale, rising along the rack, so
// that any word is a tune and any two notes go together.
import ./board { Board, Reading }
import ./puzzle { Puzzle }
import ./staircase
import ./words { Letter }

part proofs/music

// A pitch is a MIDI note number, in which middle C is 60. A bare bar only ticks.
pub type Sound = ring(pitch: Int) | thud(pitch: Int) | tick

data Key { root: Int, is_minor: Bool }

// Any rule would do, as long as puzzles differ and each one always sounds the same.
fn key_of(puzzle: Puzzle) -> Key {
  total = puzzle.tiles.sum(tile => Int(tile))
  Key { root: 58 + total % 7, is_minor: total % 3 == 0 }
}

// Degree 0 is the root, and there are five degrees to an octave.
fn Key.pitch(self, degree: Int) -> Int {
  steps = if @is_minor { [0, 3, 5, 7, 10] } else { [0, 2, 4, 7, 9] }
  @root + 12 * degree.floor_div(5) + steps[degree.floor_mod(5)]
}

pub fn pitch_of(puzzle: Puzzle, tile: Letter) -> Int { key_of(puzzle).pitch(puzzle.rank(tile)) }

// The sound of each bar along a route.
pub fn melody(puzzle: Puzzle, reading: Reading) -> List<Sound> {
  claim result.size == reading.spelling.size
  claim every at, sound in result {
    (sound is :thud(_)) == reading.verdict.is_dull_at(at)
      and (sound is :ring(_))
        == (reading.spelling[at] is not none and not reading.verdict.is_dull_at(at))
  }

  List.filled_by(reading.spelling.size, at => {
    sound_of(puzzle, reading.spelling[at], reading.verdict.is_dull_at(at))
  })
}

fn sound_of(puzzle: Puzzle, letter: Letter?, is_dull: Bool) -> Sound {
  match letter {
    some(tile) if is_dull => :thud(pitch_of(puzzle, tile))
    some(tile) => :ring(pitch_of(puzzle, tile))
    none if is_dull => :thud(key_of(puzzle).root)
    none => :tick
  }
}

// No two routes that spell words play the same notes.
pub proof fn each_word_has_its_own_melody(board: Board, list: [Text], one: Int, other: Int) {
  require 0 <= one < other < board.puzzle.routes.size

  spec first = board.readings(list)[one]
  spec second = board.readings(list)[other]

  require first.verdict == :word and second.verdict == :word

  claim if melody(board.puzzle, first) returns first_notes {
    if melody(board.puzzle, second) returns second_notes { first_notes != second_notes }
  }

  // The two routes differ, each rings its own bars, and no two bars have the same note.
  staircase.plays_every_route_once(board.puzzle.staircase, first.route)
  word_rings_its_bars(board, first)
  word_rings_its_bars(board, second)
  notes_tell_routes_apart(board, first.route, second.route)
}

// Each ball has its own bass note. They walk through four chords, and the last one comes home.
fn bass_degree(puzzle: Puzzle, turn: Int) -> Int {
  if turn == puzzle.routes.size - 1 { return -5 }
  walk = if key_of(puzzle).is_minor { [-4, -1, -3, -5] } else { [-1, -4, -2, -5] }
  walk[turn % 4]
}

// The open fifth that answers a word as its ball lands.
pub fn cadence(puzzle: Puzzle, turn: Int) -> List<Sound> {
  bass = bass_degree(puzzle, turn)
  [bass, bass + 3].map(degree => Sound.ring(key_of(puzzle).pitch(degree)))
}

// A finished puzzle plays this softly between the beats, from the chord that was heard last.
pub fn offbeat(puzzle: Puzzle, turn: Int, beat: Int) -> Sound {
  bass = if turn == 0 { -5 } else { bass_degree(puzzle, turn - 1) }
  :ring(key_of(puzzle).pitch(bass + [5, 3, 8, 3][beat % 4]))
}

// A run up the scale, to end a finished puzzle's tune.
pub fn flourish(puzzle: Puzzle) -> List<Sound> {
  List.filled_by(11, degree => Sound.ring(key_of(puzzle).pitch(degree)))
}

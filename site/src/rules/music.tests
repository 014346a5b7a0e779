import ./trail

fn clearing(at: Int) -> Puzzle {
  Puzzle.drawn(trail.clearings[at].drawing) else panic("it's a puzzle")
}

// The first clearing's tiles are FGLO, which add up to 424, so it's in D major: D, E, F sharp and
// A.
fn melodies(saved: Str) -> List<List<Sound>> {
  board = Board.restored(clearing(0), saved)
  board.readings(words.listed).map(reading => melody(board.puzzle, reading))
}

test "a word rings with its tiles' notes" {
  expect melodies("flog") == [[:ring(62), :ring(69), :ring(64)], [:ring(66), :ring(69), :ring(64)]]
}

test "a broken route is dull to its end, even over a bar that rings for another" {
  expect melodies("fgl.") == [[:ring(62), :ring(66), :tick], [:ring(64), :thud(66), :thud(62)]]
}

test "the rack rises in pitch, and the accompaniment keeps to the same five notes" {
  puzzle = clearing(each(0..trail.clearings.size))
  pitches = puzzle.tiles.map(tile => pitch_of(puzzle, tile))
  for at in 1..pitches.size { expect 2 <= pitches[at] - pitches[at - 1] <= 3 }

  var sounds = flourish(puzzle)
  for turn in 0..puzzle.routes.size {
    sounds += cadence(puzzle, turn) + List.filled_by(6, beat => offbeat(puzzle, turn, beat))
  }

  var notes = Set.of(pitches.map(pitch => pitch % 12))
  for sound in sounds {
    :ring(pitch) = sound else panic("the accompaniment always rings")
    expect 45 <= pitch <= 90
    notes.add(pitch % 12)
  }

  expect notes.size == 5
}

// The Crossing's tiles add up to 534, and River Landing's to 536.
test "the rack is a major or a minor pentatonic scale" {
  (at, scale) = each((1, [60, 63, 65, 67, 70]), (2, [62, 64, 66, 69, 71]))
  puzzle = clearing(at)
  expect puzzle.tiles.map(tile => pitch_of(puzzle, tile)) == scale[..]
}

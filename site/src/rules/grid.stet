// The places that the workshop has for bars, and the tracks that can join them.
import ./staircase { hopper }

pub const place_count = 12
pub const track_count = 26

// Places are numbered in reading order. A spot is a place or the hopper.
pub type Place = Int where 0 <= it < place_count
pub type Spot = Int where hopper <= it < place_count

// The columns are those of a drawing, counted from the hopper's.
pub data Position { row: Int, column: Int }

pub table position(spot: Spot) -> Position {
  -1   => Position { row: 0, column: 0 }
  0    => Position { row: 1, column: -2 }
  1    => Position { row: 1, column: 2 }
  2    => Position { row: 2, column: -4 }
  3    => Position { row: 2, column: 0 }
  4    => Position { row: 2, column: 4 }
  5    => Position { row: 3, column: -2 }
  6    => Position { row: 3, column: 2 }
  7    => Position { row: 4, column: -4 }
  8    => Position { row: 4, column: 0 }
  9    => Position { row: 4, column: 4 }
  10   => Position { row: 5, column: -2 }
  else => Position { row: 5, column: 2 }
}

pub data Track { from: Spot, to: Place } where from < to

pub type TrackNumber = Int where 0 <= it < track_count

// These are in order of where they start, and then from left to right. Links and saved drafts go by
// that order, so it can't change.
pub const tracks: List<Track> = lay_tracks()

fn lay_tracks() -> List<Track> {
  var all = List<Track>()
  for from in hopper..place_count {
    Position { row, column } = position(from)
    for (down, across) in [(1, -2), (2, 0), (1, 2)] {
      for to in from + 1..place_count {
        if position(to) == Position { row: row + down, column: column + across } {
          all.push(Track { from, to })
        }
      }
    }
  }

  all
}

// Such as "row 2 middle".
pub fn name(spot: Spot) -> Text {
  if spot == hopper { return "the hopper" }
  Position { row, column } = position(spot)
  side = if column < 0 { "left" } else if column > 0 { "right" } else { "middle" }
  "row {row} {side}"
}

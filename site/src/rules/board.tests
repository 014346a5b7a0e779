import ./trail

// Its bars are two at the top, one in the middle and two at the bottom, and its tiles are BFGOX.
fn crossing(saved: Str) -> Board {
  Board.restored(Puzzle.drawn(trail.clearings[1].drawing) else panic("it's a puzzle"), saved)
}

test "a bar's letter is shared by every route that crosses it" {
  spelled = crossing("b.o.g").readings(words.listed).map(reading => as_text(reading.spelling))
  expect spelled == ["bo.", "bog", ".o.", ".og"]
}

test "a tile from the rack bumps a bar's tile, and one from another bar swaps with it" {
  var board = crossing("b.o..")
  board.place('f', 0)
  expect board.saved() == "f.o.." and board.rack() == "bgx".bytes
  board.place('o', 0)
  expect board.saved() == "o.f.."
  board.place('o', 0)
  board.take_off(2)
  expect board.saved() == "o...."
}

test "any lettering that makes every route a word solves the puzzle" {
  expect crossing(each("bfoxg", "fbogx")).is_solved(words.listed)
  expect not crossing(each("bfox.", "bgoxf", ".....")).is_solved(words.listed)
}

test "saved text that doesn't fit can't add a tile or a bar" {
  expect crossing("zbbéogx").saved() == "..b.."
  expect crossing("").saved() == "....."
}

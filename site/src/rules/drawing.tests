test "a drawing gives each bar its place, its tracks and its mark" {
  drawing = read([`  *`, ` /|`, `b |`, ` \|`, `  o`].join("\n")) else panic("it's well drawn")
  expect drawing.staircase.top == Stop { column: 2, row: 0, exit: :fork(0, 1) }
  expect drawing.staircase.bars
    == [Stop { column: 0, row: 1, exit: :track(1) }, Stop { column: 2, row: 2, exit: :bowl }]
  expect drawing.marks == "bo".bytes
}

test "a drawing is refused if it has no hopper, no route, a loose track or a three-way fork" {
  expect read("") is none
  expect read("a\n|\nb") is none
  expect read("*") is none
  expect read("*\n|\na\n|") is none
  expect read([`  *`, ` /|\`, `a b c`].join("\n")) is none
}

import ./drawing

test "two forks in a row play all four of their routes" {
  lines = [`  *`, ` / \`, `a   b`, ` \ /`, `  c`, ` / \`, `d   e`]
  staircase = drawing.read(lines.join("\n"))?.staircase else panic("it's well drawn")
  expect staircase.routes() == [[0, 2, 3], [0, 2, 4], [1, 2, 3], [1, 2, 4]]
  expect [0, 1, 2, 3].map(turn => staircase.pointed_at(hopper, turn)) == [0, 0, 1, 1]
  expect [0, 1, 2, 3].map(turn => staircase.pointed_at(2, turn)) == [3, 4, 3, 4]
}

test "a track can't lead uphill, or off the staircase" {
  top = Stop { column: 0, row: 0, exit: :track(0) }
  exit = each(Exit.track(0), Exit.track(2), Exit.fork(1, 1))
  last = Stop { column: 0, row: 2, exit: :bowl }
  expect Staircase.of(top, [Stop { column: 0, row: 1, exit }, last]) is none
}

// Each pair says how far down the two tracks from a stop go. Equal ones make a single track.
fn staircase_of(drops: [(u8, u8)]) -> Staircase {
  var stops = List<Stop>()
  for at, (first, second) in drops {
    (left, right) = (at + first % 3, at + second % 3)
    (left_bar, right_bar) = (min(left, drops.size - 1), min(right, drops.size - 1))
    exit: Exit = if left_bar == right_bar { :track(left_bar) } else { :fork(left_bar, right_bar) }
    stops.push(Stop { column: 0, row: at, exit })
  }

  stops.push(Stop { column: 0, row: drops.size, exit: :bowl })
  Staircase.of(stops[0], stops[1..]) else panic("every track goes down")
}

// This is a switch as a carpenter would build it, which knows only of the balls that pass it.
fn side_taken(staircase: Staircase, stop: Int, balls_seen: Int) -> Int? {
  match staircase.stop(stop).exit {
    :bowl => none
    :track(next) => next
    :fork(left, right) => {
      place_in_cycle = balls_seen % staircase.route_count(stop: stop)
      if place_in_cycle < staircase.route_count(stop: left) { left } else { right }
    }
  }
}

test "the switches and routes are those of real counting switches" (drops: [(u8, u8); 7]) {
  staircase = staircase_of(drops)
  var balls_seen = Map<Int, Int>()
  for _ in 0..2 {
    for turn, route in staircase.routes() {
      for stop in hopper..staircase.bars.size {
        side = side_taken(staircase, stop, balls_seen.get(stop) else 0)
        expect staircase.pointed_at(stop, turn) == side
      }

      var stop = hopper, crossed = List<Int>()
      while side_taken(staircase, stop, balls_seen.get(stop) else 0) is some(next) {
        balls_seen.get_or_insert(stop, 0) += 1
        crossed.push(next)
        stop = next
      }

      expect crossed == route
    }
  }
}

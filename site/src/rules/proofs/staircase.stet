// Why switches that count send one ball down each route, by induction from a stop to the bowls.
part of staircase

// This undoes `way`, and so pairs each route with exactly one turn.
spec fn Staircase.turn_of(self, stop: Int, route: [Int]) -> Int {
  require @has_stop(stop)
  decreases route.size

  match @stop(stop).exit {
    _ if route.is_empty() => 0
    :bowl => 0
    :track(next) => @turn_of(next, route[1..])
    :fork(left, _) if route[0] == left => @turn_of(left, route[1..])
    :fork(left, right) => @ways(left) + @turn_of(right, route[1..])
  }
}

proof fn gets_its_turn(staircase: Staircase, stop: Int, route: [Int]) {
  require staircase.has_stop(stop) and staircase.is_route(stop, route)

  spec turn = staircase.turn_of(stop, route)
  claim 0 <= turn < staircase.ways(stop) and staircase.way(stop, turn) == route

  if route.size > 0 { gets_its_turn(staircase, route[0], route[1..]) }
}

proof fn has_own_route(staircase: Staircase, stop: Int, turn: Int) {
  require staircase.has_stop(stop) and 0 <= turn < staircase.ways(stop)
  decreases staircase.bars.size - stop

  spec route = staircase.way(stop, turn)
  claim staircase.is_route(stop, route) and staircase.turn_of(stop, route) == turn

  match staircase.stop(stop).exit {
    :bowl => {}
    :track(next) => has_own_route(staircase, next, turn)
    :fork(left, _) if turn < staircase.ways(left) => has_own_route(staircase, left, turn)
    :fork(left, right) => has_own_route(staircase, right, turn - staircase.ways(left))
  }
}

proof fn goes_by_the_count(staircase: Staircase, from: Int, turn: Int, at: Int) {
  require staircase.has_stop(from)

  spec route = staircase.way(from, turn)

  require 0 <= at <= route.size
  decreases at

  spec stop = if at == 0 { from } else { route[at - 1] }
  claim staircase.has_stop(stop) and stop >= from
  claim staircase.way(stop, staircase.counted(stop, from, turn)) == route[at..]

  match staircase.stop(from).exit {
    _ if at == 0 => {}
    :bowl => {}
    :track(next) => goes_by_the_count(staircase, next, turn, at - 1)
    :fork(left, _) if turn < staircase.ways(left) =>
      goes_by_the_count(staircase, left, turn, at - 1)
    :fork(left, right) => goes_by_the_count(staircase, right, turn - staircase.ways(left), at - 1)
  }
}

proof fn counts_balls_from(staircase: Staircase, stop: Int, from: Int, turn: Int) {
  require staircase.has_stop(stop) and staircase.has_stop(from) and 0 <= turn < staircase.ways(from)
  decreases staircase.bars.size - from

  spec before = staircase.counted(stop, from, turn)
  spec is_passed = stop == from or staircase.way(from, turn).has(stop)
  claim staircase.counted(stop, from, one_more(turn, staircase.ways(from)))
    == if is_passed { one_more(before, staircase.ways(stop)) } else { before }

  match staircase.stop(from).exit {
    :bowl => {}
    :track(next) => counts_balls_from(staircase, stop, next, turn)
    :fork(left, _) if turn < staircase.ways(left) => counts_balls_from(staircase, stop, left, turn)
    :fork(left, right) => counts_balls_from(staircase, stop, right, turn - staircase.ways(left))
  }
}

// The shape of a staircase, its routes, and the switches that send a ball down each route in turn.
//
// A switch that flipped at every ball would miss routes once tracks rejoin: two in a row would stay
// in step, and only ever play left-left and right-right. So a switch counts. It sends one ball to
// the left for each route on its left, then one to the right for each route on its right, and
// starts over.

part proofs/staircase

// A stop is a place that a ball leaves from. It's either a bar's index or the hopper.
pub const hopper = -1

pub type Exit = bowl | track(Int) | fork(left: Int, right: Int)

// Returns none for more than two tracks.
pub fn Exit.to(targets: [Int]) -> Exit? {
  match targets {
    [] => :bowl
    [next] => :track(next)
    [left, right] => :fork(left, right)
    else => none
  }
}

pub fn Exit.targets(self) -> List<Int> {
  match self {
    :bowl => []
    :track(next) => [next]
    :fork(left, right) => [left, right]
  }
}

fn Exit.goes_down(self, from: Int, bar_count: Int) -> Bool {
  match self {
    :bowl => from != hopper
    :track(next) => from < next < bar_count
    :fork(left, right) => from < left < bar_count and from < right < bar_count and left != right
  }
}

// The hopper is in row 0, and the top bars are in row 1.
pub data Stop { column: Int, row: Int, exit: Exit }

pub type Staircase { pub readonly top: Stop, pub readonly bars: List<Stop> }
  // Tracks only lead to later bars, so every ball reaches a bowl.
  claim @top.exit.goes_down(hopper, @bars.size)
  claim every at, bar in @bars { bar.exit.goes_down(at, @bars.size) }

pub fn Staircase.of(top: Stop, take bars: List<Stop>) -> Staircase? {
  if not top.exit.goes_down(hopper, bars.size) { return none }
  for at, bar in bars {
    if not bar.exit.goes_down(at, bars.size) { return none }
  }

  Staircase { top, bars }
}

pub fn Staircase.has_stop(self, stop: Int) -> Bool { hopper <= stop < @bars.size }

pub fn Staircase.stop(self, stop: Int) -> Stop {
  require @has_stop(stop)

  if stop == hopper { @top } else { @bars[stop] }
}

// A route is the list of bars that a ball crosses.
pub type Route = List<Int>

pub spec fn runs_downhill(route: [Int]) -> Bool {
  every later in 0..route.size {
    every earlier in 0..later { route[earlier] < route[later] }
  }
}

// Whether a ball could take this way from `stop` to a bowl, if its switches were set to suit it.
pub spec fn Staircase.is_route(self, stop: Int, route: [Int]) -> Bool {
  require @has_stop(stop)
  decreases route.size

  exit = @stop(stop).exit
  next = route.first() else return exit == :bowl
  exit.targets().has(next) and @is_route(next, route[1..])
}

spec fn Staircase.ways(self, stop: Int) -> Int {
  require @has_stop(stop)
  decreases @bars.size - stop
  claim result >= 1

  match @stop(stop).exit {
    :bowl => 1
    :track(next) => @ways(next)
    :fork(left, right) => @ways(left) + @ways(right)
  }
}

// How many routes lead from this stop to a bowl.
pub fn Staircase.route_count(self, stop: Int = hopper) -> Int {
  require @has_stop(stop)
  claim result == @ways(stop)

  match @stop(stop).exit {
    :bowl => 1
    :track(next) => @route_count(stop: next)
    :fork(left, right) => @route_count(stop: left) + @route_count(stop: right)
  }
}

// The bars that a ball crosses after `stop`, if `turn` balls have been through there before it.
spec fn Staircase.way(self, stop: Int, turn: Int) -> [Int] {
  require @has_stop(stop)
  decreases @bars.size - stop

  match @stop(stop).exit {
    :bowl => []
    :track(next) => [next] + @way(next, turn)
    :fork(left, right) => if turn < @ways(left) {
      [left] + @way(left, turn)
    } else {
      [right] + @way(right, turn - @ways(left))
    }
  }
}

// Returns the next bar for the ball whose turn it is at this stop, and its turn at that bar.
fn Staircase.step(self, stop: Int, turn: Int) -> (Int, Int)? {
  require @has_stop(stop)

  match @stop(stop).exit {
    :bowl => none
    :track(next) => (next, turn)
    :fork(left, right) => {
      on_left = @route_count(stop: left)
      if turn < on_left { (left, turn) } else { (right, turn - on_left) }
    }
  }
}

fn Staircase.route_from(self, stop: Int, turn: Int) -> Route {
  require @has_stop(stop)
  claim result == @way(stop, turn) and @is_route(stop, result)
  claim every bar in result { stop < bar < @bars.size }
  claim runs_downhill(result)

  (next, next_turn) = @step(stop, turn) else return []
  [next] + @route_from(next, next_turn)
}

// The routes that the balls of one round take, in order.
pub fn Staircase.routes(self) -> List<Route> {
  claim result.size == @ways(hopper)
  claim every turn, route in result { route == @way(hopper, turn) }
  claim every route in result {
    route.size > 0 and every bar in route { 0 <= bar < @bars.size }
  }

  claim every route in result { runs_downhill(route) }

  List.filled_by(@route_count(), turn => @route_from(hopper, turn))
}

// A round plays every route that there is, plays nothing else, and plays none twice.
pub proof fn plays_every_route_once(staircase: Staircase, route: [Int]) {
  spec round = staircase.routes()
  claim staircase.is_route(hopper, route) == any played in round { played == route }
  claim every later in 0..round.size {
    every earlier in 0..later { round[earlier] != round[later] }
  }

  if staircase.is_route(hopper, route) { gets_its_turn(staircase, hopper, route) }

  prove every turn in 0..round.size {
    staircase.is_route(hopper, round[turn]) and staircase.turn_of(hopper, round[turn]) == turn
  } by {
    has_own_route(staircase, hopper, turn)
  }
}

// Returns the bar that the switch below `stop` points to, once `turn` balls of a round have gone
// by.
pub fn Staircase.pointed_at(self, stop: Int, turn: Int) -> Int? {
  require @has_stop(stop)

  // A switch points left until it has counted a ball for each route on its left.
  claim result == match @stop(stop).exit {
    :bowl => none
    :track(next) => some(next)
    :fork(left, right) =>
      some(if @counted(stop, hopper, turn) < @ways(left) { left } else { right })
  }

  @step(stop, @tally(stop, hopper, turn)).map(((bar, _)) => bar)
}

// How many balls `stop` has counted. One that the next ball won't reach has always just started
// over.
fn Staircase.tally(self, stop: Int, from: Int, turn: Int) -> Int {
  require @has_stop(from)
  claim result == @counted(stop, from, turn)

  if from == stop { return turn }
  (next, next_turn) = @step(from, turn) else return 0
  @tally(stop, next, next_turn)
}

spec fn Staircase.counted(self, stop: Int, from: Int, turn: Int) -> Int {
  require @has_stop(from)
  decreases @bars.size - from
  claim if turn == 0 { result == 0 }

  match @stop(from).exit {
    _ if from == stop => turn
    :bowl => 0
    :track(next) => @counted(stop, next, turn)
    :fork(left, _) if turn < @ways(left) => @counted(stop, left, turn)
    :fork(left, right) => @counted(stop, right, turn - @ways(left))
  }
}

// A ball never goes against a switch. Each one that it meets points to its next bar, and none
// points on from its last.
pub proof fn balls_follow_the_switches(staircase: Staircase, turn: Int, at: Int) {
  require 0 <= turn < staircase.routes().size

  spec route = staircase.routes()[turn]

  require 0 <= at <= route.size

  claim staircase.pointed_at(if at == 0 { hopper } else { route[at - 1] }, turn) == route.get(at)

  goes_by_the_count(staircase, hopper, turn, at)
}

spec fn one_more(count: Int, cycle: Int) -> Int {
  if count + 1 == cycle { 0 } else { count + 1 }
}

// A switch is moved by the balls that pass it, and by no others. It starts at 0, counts each ball,
// and starts over once it has counted one for each route below it. That goes on into the next
// round.
pub proof fn switches_count_their_own_balls(staircase: Staircase, stop: Int, turn: Int) {
  require staircase.has_stop(stop) and 0 <= turn < staircase.routes().size

  spec before = staircase.counted(stop, hopper, turn)
  spec is_passed = stop == hopper or staircase.routes()[turn].has(stop)
  claim staircase.counted(stop, hopper, 0) == 0
  claim staircase.counted(stop, hopper, one_more(turn, staircase.routes().size))
    == if is_passed { one_more(before, staircase.ways(stop)) } else { before }

  counts_balls_from(staircase, stop, hopper, turn)
}

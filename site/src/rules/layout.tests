import ./levels
import ./samples { shape_count }
import ./sketches { grown, owl_and_crane, sketch }

test "every bar is inside the picture, and clear of the others" {
  staircase = levels.level(each(1..=shape_count)).puzzle.staircase
  for bar in 0..staircase.bars.size {
    here = center(staircase, bar)
    expect 80.0 <= here.x <= width - 80.0 and here.y + bar_shape.height < ground_y(staircase)
    for other in 0..bar {
      there = center(staircase, other)
      expect (here.x - there.x).abs() > 160.0 or (here.y - there.y).abs() > 2.0 * bar_shape.height
    }
  }
}

test "the tracks that are drawn are just those that some route uses" {
  staircase = levels.level(each(1..=shape_count)).puzzle.staircase
  used = Set.of(staircase.routes().flat_map(route => tracks_along(route)))
  expect tracks(staircase).size == used.size and tracks(staircase).all(track => used.has(track))
}

test "a ball moves smoothly from the hopper to its bowl, and hits each bar on its beat" {
  expect_smooth_runs(levels.level(each(1..=shape_count)).puzzle.staircase)
}

test "a ball moves smoothly on any staircase from the workshop" (choices: [u8; 26]) {
  expect_smooth_runs(grown(choices).staircase() else return)
}

fn expect_smooth_runs(staircase: Staircase) {
  beats = last_row(staircase) + 1
  for route in staircase.routes() {
    var last = center(staircase, hopper)
    for tick in 0..=beats * 50 {
      here = ball_point(staircase, route, F64(tick) / 50.0)
      expect (here.x - last.x).abs() < 12.0 and (here.y - last.y).abs() < 12.0
      last = here
    }

    expect last == bowl_point(staircase, route[route.size - 1])
    for bar in route {
      expect ball_point(staircase, route, F64(staircase.bars[bar].row)) == hit_point(staircase, bar)
    }
  }
}

// A ball's radius is 13, and the longest bar is 148 wide, with an edge that shows below its face.
fn touches(ball: Point, bar: Point) -> Bool {
  (ball.x - bar.x).abs() < 74.0 + 13.0 and -26.0 - 13.0 < ball.y - bar.y < 32.0 + 13.0
}

fn expect_no_stray_touches(staircase: Staircase) {
  centers = List.filled_by(staircase.bars.size, bar => center(staircase, bar))
  for route in staircase.routes() {
    for tick in 0..=(last_row(staircase) + 1) * 20 {
      ball = ball_point(staircase, route, F64(tick) / 20.0)
      for bar, there in centers { expect route.has(bar) or not touches(ball, there) }
    }
  }
}

test "no ball touches a bar that's off its route, on any staircase from the workshop" (
  choices: [u8; 26],
) {
  expect_no_stray_touches(grown(choices).staircase() else return)
}

test "OWL's bowl hangs above the bar that's straight below it, and CRANE's is on the ground" {
  staircase = sketch(owl_and_crane).staircase() else panic("it has tracks")
  expect_no_stray_touches(staircase)
  expect bowl_point(staircase, 4).y < center(staircase, 6).y
  expect bowl_point(staircase, 7).y > center(staircase, 7).y
}

test "every numbered puzzle's bowls are on the ground, and its balls touch only their own bars" {
  staircase = levels.level(each(1..=shape_count)).puzzle.staircase
  expect_no_stray_touches(staircase)
  for bar, stop in staircase.bars {
    expect stop.exit != :bowl or not has_hung_bowl(staircase, bar)
  }
}

test "the arrow keys pass over a row that has no bars" {
  staircase = sketch("H-1L 1L-3L 3L-4L 3L-4M").staircase() else panic("it has tracks")
  expect nearest_in_next_row(staircase, 0, 1) == 1 and nearest_in_next_row(staircase, 1, -1) == 0
}

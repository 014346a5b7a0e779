import ./levels
import ./shapes
import ./trail

// These puzzles have every shape of the trail and the wildwood between them.
const shape_count: Int = trail.clearings.size + shapes.drawings.size

test "every bar is inside the picture, and clear of the others" {
  staircase = levels.level(each(1..=shape_count)).puzzle.staircase
  for bar in 0..staircase.bars.size {
    here = center(staircase, bar)
    expect 80.0 <= here.x <= width - 80.0 and here.y + bar_height < ground_y(staircase)
    for other in 0..bar {
      there = center(staircase, other)
      expect (here.x - there.x).abs() > 160.0 or (here.y - there.y).abs() > 2.0 * bar_height
    }
  }
}

test "the tracks that are drawn are just those that some route uses" {
  staircase = levels.level(each(1..=shape_count)).puzzle.staircase
  used = Set.of(staircase.routes().flat_map(route => tracks_along(route)))
  expect tracks(staircase).size == used.size and tracks(staircase).all(track => used.has(track))
}

test "a ball moves smoothly from the hopper to its bowl, and strikes each bar on its beat" {
  staircase = levels.level(each(1..=shape_count)).puzzle.staircase
  beats = last_row(staircase) + 1
  for route in staircase.routes() {
    var last = center(staircase, hopper)
    for tick in 0..=beats * 50 {
      here = ball_point(staircase, route, F64(tick) / 50.0)
      expect (here.x - last.x).abs() < 12.0 and (here.y - last.y).abs() < 12.0
      last = here
    }

    expect last == bowl_point(staircase, route[route.size - 1])
    for bar in route {
      expect ball_point(staircase, route, F64(staircase.bars[bar].row))
        == strike_point(staircase, bar)
    }
  }
}

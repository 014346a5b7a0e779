// Where things are in the picture of a staircase, in the picture's own units.
import math { tau }
import ./bar_shape
import ./staircase { Staircase, hopper }

pub const width = 540.0

const column_width = 46.0
const row_height = 122.0
const hopper_y = 76.0
const bowl_drop = 92.0
const hung_bowl_drop = 48.0

// A ball hits a bar's top edge, and hops over its tile to where the tracks begin.
const hit_rise = 34.0
const switch_drop = 46.0

pub data Point { x: F64, y: F64 }

pub fn Point.translation(self) -> Text { "translate({@x} {@y})" }

fn Point.lowered(self, drop: F64) -> Point { Point { x: @x, y: @y + drop } }

pub fn last_row(staircase: Staircase) -> Int {
  staircase.bars.map(bar => bar.row).max() else panic("the hopper leads to a bar")
}

pub fn ground_below(row: Int) -> F64 { hopper_y + F64(row) * row_height + bowl_drop }

pub fn ground_y(staircase: Staircase) -> F64 { ground_below(last_row(staircase)) }

// `column` is counted from the middle of the picture.
pub fn point_at(row: Int, column: F64) -> Point {
  Point { x: width / 2.0 + column * column_width, y: hopper_y + F64(row) * row_height }
}

pub fn center(staircase: Staircase, stop: Int) -> Point {
  columns = (staircase.bars.map(bar => bar.column) + [staircase.top.column]).sorted()
  middle = F64(columns[0] + columns[columns.size - 1]) / 2.0
  place = staircase.stop(stop)
  point_at(place.row, F64(place.column) - middle)
}

pub fn switch_point(staircase: Staircase, stop: Int) -> Point {
  center(staircase, stop).lowered(switch_drop)
}

fn hit_point(staircase: Staircase, stop: Int) -> Point {
  center(staircase, stop).lowered(if stop == hopper { 0.0 } else { -hit_rise })
}

// A ball can't drop to the ground through another bar, so then its bowl hangs just under its last.
fn has_hung_bowl(staircase: Staircase, bar: Int) -> Bool {
  here = staircase.bars[bar]
  staircase.bars.any(other => other.column == here.column and other.row > here.row)
}

pub fn bowl_point(staircase: Staircase, bar: Int) -> Point {
  if has_hung_bowl(staircase, bar) { return center(staircase, bar).lowered(hung_bowl_drop) }
  Point { x: center(staircase, bar).x, y: ground_y(staircase) - 12.0 }
}

// The closest bar in the next row above (-1) or below (1) that has any, or else this same bar.
pub fn nearest_in_next_row(staircase: Staircase, bar: Int, direction: Int) -> Int {
  here = staircase.bars[bar]
  beyond = staircase.bars.filter(other => (other.row - here.row) * direction > 0)
  nearest = beyond.min_by(
    other => ((other.row - here.row).abs(), (other.column - here.column).abs())
  ) else here
  staircase.bars.find(nearest) else panic("it's one of the bars")
}

// A track curves from below one stop to the top of a bar, or drops to a bowl if `to` is none.
pub data Track { from: Int, to: Int? }

pub fn tracks(staircase: Staircase) -> List<Track> {
  var all = List<Track>()
  for from in hopper..staircase.bars.size {
    targets = staircase.stop(from).exit.targets()
    if targets.is_empty() { all.push(Track { from, to: none }) }
    for bar in targets { all.push(Track { from, to: bar }) }
  }

  all
}

pub fn tracks_along(route: [Int]) -> List<Track> {
  stops = [hopper] + route
  List.filled_by(stops.size, at => Track { from: stops[at], to: stops.get(at + 1) })
}

// A cubic Bézier curve.
data Curve { start: Point, pull_out: Point, pull_in: Point, end: Point }

// A track leaves a switch at a slant, and leaves any other stop straight down.
fn Track.curve(self, staircase: Staircase) -> Curve {
  is_fork = staircase.stop(@from).exit is :fork(_, _)
  start =
    center(staircase, @from).lowered(if is_fork { switch_drop } else { bar_shape.height / 2.0 })
  end = if @to is some(bar) { hit_point(staircase, bar) } else { bowl_point(staircase, @from) }
  middle_y = (start.y + end.y) / 2.0
  pull_out = if is_fork {
    Point { x: (start.x + end.x) / 2.0, y: start.y + (end.y - start.y) * 0.3 }
  } else {
    Point { x: start.x, y: middle_y + 12.0 }
  }

  Curve { start, pull_out, pull_in: Point { x: end.x, y: middle_y - 6.0 }, end }
}

// The track as an SVG path, which runs under the bars at both of its ends.
pub fn Track.path(self, staircase: Staircase) -> Text {
  Curve { start, pull_out, pull_in, end } = @curve(staircase)
  top = center(staircase, @from)
  "M {top.x} {top.y} V {start.y}"
    + " C {pull_out.x} {pull_out.y} {pull_in.x} {pull_in.y} {end.x} {end.y} v 10"
}

// The workshop has no switches, and its tracks pass halfway between the centers that they join.
pub fn plain_path(top: Point, bottom: Point) -> Text {
  middle_y = (top.y + bottom.y) / 2.0
  "M {top.x} {top.y} v 22 C {top.x} {middle_y + 14.0} {bottom.x} {middle_y - 14.0}"
    + " {bottom.x} {bottom.y - 22.0}"
}

pub fn Point.toward(self, other: Point, share: F64) -> Point {
  Point { x: @x + (other.x - @x) * share, y: @y + (other.y - @y) * share }
}

fn Curve.at(self, share: F64) -> Point {
  first = @start.toward(@pull_out, share)
  second = @pull_out.toward(@pull_in, share)
  third = @pull_in.toward(@end, share)
  first.toward(second, share).toward(second.toward(third, share), share)
}

// The part of a beat for which a ball is in the air, after it hits a bar.
const hop_beats = 0.5

// Where a ball is on its route. It hits each bar on the beat that's numbered as the bar's row is.
pub fn ball_point(staircase: Staircase, route: [Int], beat: F64) -> Point {
  passed = route.count(bar => F64(staircase.bars[bar].row) <= beat)
  track = tracks_along(route)[passed]
  curve = track.curve(staircase)
  from_row = staircase.stop(track.from).row
  to_row = if track.to is some(bar) { staircase.bars[bar].row } else { last_row(staircase) + 1 }
  since = beat - F64(from_row)
  if track.to is none and has_hung_bowl(staircase, track.from) and since >= hop_beats {
    return rocked(curve, since, F64(to_row - from_row))
  }

  if since >= hop_beats {
    return curve.at((since - hop_beats) / (F64(to_row - from_row) - hop_beats))
  }

  // This parabola rises a little before it falls.
  share = since / hop_beats
  hit_point(staircase, track.from).toward(curve.start, share * (2.0 * share - 1.0))
}

// A ball is in a hung bowl a beat after its last bar, and rocks there until it's due to land.
fn rocked(curve: Curve, since: F64, due: F64) -> Point {
  if since < 1.0 { return curve.at((since - hop_beats) / (1.0 - hop_beats)) }
  swing = 26.0 * (due - since) / (due - 1.0)
  Point { x: curve.end.x + swing * (tau * since).sin(), y: curve.end.y }
}

// The forest behind the page. It's grown from a fixed seed when the page is built.
import random

const width = 1600.0
const height = 1000.0

const far_trees = trunks(seed: 3, count: 26, girth: 9.0)
const middle_trees = trunks(seed: 8, count: 13, girth: 19.0)
const near_trees = trunks(seed: 21, count: 8, girth: 34.0, clearing: 440.0)
const high_leaves = leaves(seed: 4, depth: 210.0, size: 30.0)
const low_leaves = leaves(seed: 9, depth: 110.0, size: 38.0)
const fireflies = scatter(seed: 12, count: 26)

// No tree grows within `clearing` of the middle.
fn trunks(seed: Int = 0, count: Int = 1, girth: F64 = 1.0, clearing: F64 = 0.0) -> Text {
  var rng = random.new(seed), path = ""
  for at in 0..count {
    x = ((F64(at) + rng.float() * 0.8) * width / F64(count)).round()
    if (x - width / 2.0).abs() < clearing { continue }
    half = (girth * (0.7 + rng.float() * 0.6)).round()
    top = x + ((rng.float() - 0.5) * 90.0).round()
    path.add("M {x - half * 2.2} {height} C {x - half} 860 {x - half} 600 {top - half * 0.7} 0 ")
    path.add("H {top + half * 0.7} C {x + half} 600 {x + half} 860 {x + half * 2.2} {height} Z ")

    fork = (220.0 + rng.float() * 240.0).round()
    reach = if rng.chance(0.5) { girth * 7.0 } else { -girth * 7.0 }
    joint = x + (top - x) * 0.5
    (upper, lower) = if reach > 0.0 { (fork, fork + half * 2.0) } else { (fork + half * 2.0, fork) }
    path.add("M {joint} {upper} Q {joint + reach * 0.8} {upper - 90.0} {joint + reach} 0 ")
    path.add("h {half * 0.5} Q {joint + reach * 0.9} {lower - 90.0} {joint} {lower} Z ")
  }

  path
}

// The outline of one leaf, which grows from (x, y) by (dx, dy).
pub fn leaf(x: F64, y: F64, dx: F64, dy: F64, plumpness: F64) -> Text {
  (side_x, side_y) = (-dy * plumpness, dx * plumpness)
  out = "{(dx / 2.0 + side_x).round()} {(dy / 2.0 + side_y).round()} {dx.round()} {dy.round()}"
  back = "{(-dx / 2.0 - side_x).round()} {(-dy / 2.0 - side_y).round()} {-dx.round()} {-dy.round()}"
  "M{x.round()} {y.round()}q{out} {back}"
}

fn leaves(seed: Int = 0, depth: F64 = 1.0, size: F64 = 1.0) -> Text {
  var rng = random.new(seed), path = ""
  for _ in 0..520 {
    x = rng.float() * width

    // The canopy hangs lowest at the sides, like a curtain.
    sag = 0.45 + ((x / width - 0.5) * 2.0).abs()
    y = rng.float() * rng.float() * depth * sag - 20.0
    angle = 0.3 + rng.float() * 2.5
    path.add(leaf(x, y, angle.cos() * size * 1.6, angle.sin() * size * 1.6, 0.5))
  }

  path
}

data Firefly { x: Int, y: Int, seconds: Int }

fn scatter(seed: Int = 0, count: Size = 0) -> List<Firefly> {
  var rng = random.new(seed)
  List.filled_by(count, _ => {
    Firefly { x: rng.below(100), y: rng.between(25, 92), seconds: rng.between(6, 13) }
  })
}

// The sun comes out when a puzzle is solved.
pub view Forest(is_sunny: Bool) {
  <div class="forest" class.sunny={is_sunny} aria-hidden="true">
    <div class="sunshine"></div>
    <svg viewBox="0 0 {width} {height}" preserveAspectRatio="xMidYMid slice">
      <path class="far" d={far_trees}/>
      <path class="sunbeam" d="M 980 0 h 90 L 640 1000 h -230 Z M 1130 0 h 40 L 900 1000 h -120 Z"/>
      <path class="middle" d={middle_trees}/>
      <path class="middle" d={high_leaves}/>
      <path class="near" d={near_trees}/>
      <path class="near" d={low_leaves}/>
    </svg>
    for at, firefly in fireflies key at {
      <i
        style.left="{firefly.x}%"
        style.top="{firefly.y}%"
        style.animation-duration="{firefly.seconds}s"
        style.animation-delay="{-at}s"
      ></i>
    }
  </div>
}

// The old tree that the staircase is built on, and the paints that the picture uses.
import random
import ../rules/layout
import ./forest { leaf }

const middle: F64 = layout.width / 2.0

// The hill and its ferns reach far past the picture, so that they fill any window.
const hill = "M -4000 40 H -1300 C -600 40 -500 -34 0 -34 S 600 40 1300 40 H 4000 V 1500 H -4000 Z"
const ferns = grow_ferns()

fn grow_ferns() -> Text {
  var rng = random.new(6), path = ""
  for at in -14..=14 {
    x = (F64(at) + rng.float() * 0.7) * 105.0
    y = min(x.abs() / 13.0 - 30.0, 46.0)
    for frond in -3..=3 {
      angle = F64(frond) * 0.36 + (rng.float() - 0.5) * 0.2
      length = 50.0 + rng.float() * 55.0
      path.add(leaf(x, y, angle.sin() * length, -angle.cos() * length, 0.14))
    }
  }

  path
}

pub view Paints() {
  <defs>
    <linearGradient id="bark">
      <stop offset="0" stop-color="#1c1712"/>
      <stop offset="0.65" stop-color="#3a2b1e"/>
      <stop offset="1" stop-color="#57452a"/>
    </linearGradient>
    <linearGradient id="rosewood" x2="0" y2="1">
      <stop offset="0" stop-color="#c9753f"/>
      <stop offset="1" stop-color="#984a25"/>
    </linearGradient>
    <radialGradient id="maple" cx="0.35" cy="0.3" r="0.8">
      <stop offset="0" stop-color="#fff3d6"/>
      <stop offset="0.5" stop-color="#ebbd77"/>
      <stop offset="1" stop-color="#a3662f"/>
    </radialGradient>
    <radialGradient id="moss" gradientUnits="userSpaceOnUse" cx="0" cy="0" r="900">
      <stop offset="0" stop-color="#4f8340"/>
      <stop offset="0.4" stop-color="#275335"/>
      <stop offset="1" stop-color="#0e2d2a"/>
    </radialGradient>
    <radialGradient id="glow">
      <stop offset="0" stop-color="#ffe28a" stop-opacity="0.7"/>
      <stop offset="1" stop-color="#ffe28a" stop-opacity="0"/>
    </radialGradient>
  </defs>
}

// The trunk runs far above the picture, so that it leaves the top of any window.
fn trunk(ground: F64) -> Text {
  "M {middle - 112.0} -1200 L {middle - 122.0} {ground - 220.0} q -4 190 -120 232 q 70 10 128 -10"
    + " q 10 22 60 26 q 30 -4 54 -20 q 40 22 84 18 q 20 -8 28 -24 q 60 22 130 10"
    + " q -116 -42 -122 -232 L {middle + 108.0} -1200 Z"
}

fn furrows(ground: F64) -> Text {
  var path = ""
  for at, offset in [-92.0, -58.0, -20.0, 22.0, 57.0, 90.0] {
    sway = if at % 2 == 0 { 12.0 } else { -12.0 }
    path.add("M {middle + offset * 1.15} {ground - F64(at * 7)} q {sway} -130 {-offset * 0.1} -260")
    path.add(" t 0 -260".repeat(6))
  }

  path
}

pub view Tree(ground: F64) {
  <g aria-hidden="true">
    <g transform="translate({middle} {ground})">
      <path class="ferns" d={ferns}/>
      <path fill="url(#moss)" d={hill}/>
    </g>
    <path fill="url(#bark)" d={trunk(ground)}/>
    <path class="furrows" d={furrows(ground)}/>
  </g>
}

// The shape of a bar, around its center. All that draws a bar, stands in for one or keeps taps off
// one goes by this.

pub const height = 52.0
pub const bare_length = 132.0

const longest = 148.0
const shortest = 116.0
const corner = 11.0

// How much of a bar's edge shows below its face.
const thickness = 6.0

// As in SVG, `rx` is the radius of its rounded corners.
pub data Rect { x: F64, y: F64, width: F64, height: F64, rx: F64 }

pub fn Rect.moved(self, right: F64, down: F64) -> Rect {
  Rect { ..self, x: @x + right, y: @y + down }
}

pub fn Rect.grown(self, margin: F64) -> Rect {
  Rect {
    x: @x - margin,
    y: @y - margin,
    width: @width + 2.0 * margin,
    height: @height + 2.0 * margin,
    rx: @rx + margin,
  }
}

// The same as an SVG path, which runs clockwise from the top left.
pub fn Rect.path(self) -> Text {
  (across, down) = (@width - 2.0 * @rx, @height - 2.0 * @rx)
  arc = "a {@rx} {@rx} 0 0 1"
  "M {@x + @rx} {@y} h {across} {arc} {@rx} {@rx} v {down} {arc} {-@rx} {@rx}"
    + " h {-across} {arc} {-@rx} {-@rx} v {-down} {arc} {@rx} {-@rx} Z"
}

// As on a real xylophone, a lower note has a longer bar. `note_height` is from 0 to 1.
pub fn length_for(note_height: F64) -> F64 { longest - (longest - shortest) * note_height }

pub fn face(length: F64) -> Rect {
  Rect { x: -length / 2.0, y: -height / 2.0, width: length, height, rx: corner }
}

pub fn edge(length: F64) -> Rect { face(length).moved(0.0, thickness) }

// The face and the edge together.
pub fn body(length: F64) -> Rect { Rect { ..face(length), height: height + thickness } }

// This runs one unit outside the body, and so takes in the face's stroke.
pub fn outline(length: F64) -> Rect { body(length).grown(1.0) }

// A tap in here goes to the bar, however long that is.
pub const reach: Rect = reach_around(body(longest))

fn reach_around(bar: Rect) -> Rect {
  Rect {
    x: bar.x - 10.0,
    y: bar.y - 18.0,
    width: bar.width + 20.0,
    height: bar.height + 34.0,
    rx: 0.0,
  }
}

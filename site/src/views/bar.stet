// One bar of the xylophone.
import ../dragging
import ../hand
import ../rules/layout { Point }
import ../rules/words { Letter }
import ../scene
import ./tile { Tile, height_of, hue_of }

fn label(bar: Int, whereabouts: Str, hinted: Letter?) -> Text {
  holding = if scene.letters[bar] is some(tile) { words.capital(tile) } else { "bare" }
  hint = hinted.map(tile => ", hinted {words.capital(tile)}") else ""
  "Bar {bar + 1}, {whereabouts}: {holding}{hint}"
}

// Whether some route goes dull at this very bar.
fn breaks_a_route(bar: Int) -> Bool {
  scene.readings.any(reading => reading.verdict is :dull(from) and reading.route[from] == bar)
}

// As on a real xylophone, a lower note has a longer bar.
fn half_length(bar: Int) -> F64 {
  if scene.letters[bar] is some(tile) { 74.0 - 16.0 * height_of(tile) } else { 66.0 }
}

// A path that runs one unit outside a bar's face and edge, and so takes in the face's stroke.
pub fn outline(bar: Int, center: Point) -> Text {
  straight = 2.0 * (half_length(bar) - 11.0)
  "M {center.x - straight / 2.0} {center.y - 27.0} h {straight} a 12 12 0 0 1 12 12 v 36"
    + " a 12 12 0 0 1 -12 12 h {-straight} a 12 12 0 0 1 -12 -12 v -36 a 12 12 0 0 1 12 -12 Z"
}

pub view Bar(bar: Int, center: Point, whereabouts: Str, hinted: Letter? = none) {
  live letter = scene.letters[bar]
  live is_picked = hand.picked
    == if @letter is some(tile) { hand.Pick.tile(tile) } else { hand.Pick.bar(bar) }
  live half = half_length(bar)

  <g
    id={hand.bar_id(bar)}
    class="bar"
    class.target={dragging.target == bar}
    class.broken={breaks_a_route(bar)}
    transform={center.translation()}
    role="button"
    tabindex="0"
    aria-label={label(bar, whereabouts, hinted)}
    aria-pressed={@is_picked}
    on.pointerdown={dragging.begin(event, @letter)}
    on.pointermove={}
    on.click={if dragging.is_tap(event) { hand.tap_bar(bar) }}
    on.keydown={hand.press(event, bar)}
  >
    <rect class="reach" x="-84" y="-44" width="168" height="92"/>
    <rect class="halo" x={-@half - 6.0} y="-32" width={@half * 2.0 + 12.0} height="70" rx="16"/>
    <rect class="edge" x={-@half} y="-20" width={@half * 2.0} height={layout.bar_height} rx="11"/>
    <rect class="face" x={-@half} y="-26" width={@half * 2.0} height={layout.bar_height} rx="11"/>
    <path class="grain" d="M -48 -15 q 24 -4 48 0 t 48 -1 M -46 16 q 30 3 50 -1 t 44 1"/>
    if breaks_a_route(bar) {
      <path class="crack" d="M 36 -26 l -7 15 l 9 9 l -8 12 l 4 16 M -34 26 l 4 -12 l -7 -9"/>
    }
    for side, x in [15.0 - @half, @half - 15.0] key side {
      <circle
        class="pin"
        cx={x}
        r="5"
        fill={if @letter is some(tile) { "hsl({hue_of(tile)} 72% 80%)" } else { "#e0b372" }}
      />
    }
    <rect class="socket" x="-19" y="-19" width="38" height="38" rx="8"/>
    if @letter is some(tile) {
      <g class="seat" class.lifted={dragging.carried_tile == tile} key={tile}>
        <Tile tile={tile}/>
      </g>
    }
    if hinted is some(tile) { <HintTag tile={tile} x={@half - 8.0}/> }
  </g>
}

// The owl leaves a leaf on each bar that it has lettered, so the hint isn't lost if the tile moves.
view HintTag(tile: Letter, x: F64) {
  <g class="hint" transform="translate({x} -28)">
    <path d="M -15 13 Q -19 -17 17 -15 Q 19 17 -15 13 Z"/>
    <text y="6">{words.capital(tile)}</text>
  </g>
}

// One bar of the xylophone.
import ../dragging
import ../hand
import ../rules/bar_shape { reach }
import ../rules/layout { Point }
import ../rules/words { Letter }
import ../scene
import ./tile { Tile, height_of, hue_of }

fn label(bar: Int, whereabouts: Str, hinted: Letter?) -> Text {
  holding = if scene.letters[bar] is some(tile) { words.capital(tile) } else { "bare" }
  hint = hinted.map(tile => ", hinted {words.capital(tile)}") else ""
  "Bar {bar + 1}, {whereabouts}: {holding}{hint}"
}

// Whether some route goes dull at this very bar.
fn breaks_a_route(bar: Int) -> Bool {
  scene.readings.any(reading => reading.verdict is :dull(from) and reading.route[from] == bar)
}

pub fn length_of(bar: Int) -> F64 {
  tile = scene.letters[bar] else return bar_shape.bare_length
  bar_shape.length_for(height_of(tile))
}

pub view Bar(bar: Int, center: Point, whereabouts: Str, hinted: Letter? = none) {
  live letter = scene.letters[bar]
  live is_picked = hand.picked
    == if @letter is some(tile) { hand.Pick.tile(tile) } else { hand.Pick.bar(bar) }
  live length = length_of(bar)

  face = bar_shape.face(@length)
  edge = bar_shape.edge(@length)
  halo = bar_shape.body(@length).grown(6.0)
  half = @length / 2.0

  <g
    id={hand.bar_id(bar)}
    class="bar"
    class.target={dragging.target == bar}
    class.broken={breaks_a_route(bar)}
    transform={center.translation()}
    role="button"
    tabindex="0"
    aria-label={label(bar, whereabouts, hinted)}
    aria-pressed={@is_picked}
    on.pointerdown={dragging.begin(event, @letter)}
    on.pointermove={}
    on.click={if dragging.is_tap(event) { hand.tap_bar(bar) }}
    on.keydown={hand.press(event, bar)}
  >
    <rect class="reach" x={reach.x} y={reach.y} width={reach.width} height={reach.height}/>
    <rect class="halo" x={halo.x} y={halo.y} width={halo.width} height={halo.height} rx="16"/>
    <rect class="edge" x={edge.x} y={edge.y} width={edge.width} height={edge.height} rx={edge.rx}/>
    <rect class="face" x={face.x} y={face.y} width={face.width} height={face.height} rx={face.rx}/>
    <path class="grain" d="M -48 -15 q 24 -4 48 0 t 48 -1 M -46 16 q 30 3 50 -1 t 44 1"/>
    if breaks_a_route(bar) {
      <path class="crack" d="M 36 -26 l -7 15 l 9 9 l -8 12 l 4 16 M -34 26 l 4 -12 l -7 -9"/>
    }
    for side, x in [15.0 - half, half - 15.0] key side {
      <circle
        class="pin"
        cx={x}
        r="5"
        fill={if @letter is some(tile) { "hsl({hue_of(tile)} 72% 80%)" } else { "#e0b372" }}
      />
    }
    <rect class="socket" x="-19" y="-19" width="38" height="38" rx="8"/>
    if @letter is some(tile) {
      <g class="seat" class.lifted={dragging.carried_tile == tile} key={tile}>
        <Tile tile={tile}/>
      </g>
    }
    if hinted is some(tile) { <HintTag tile={tile} x={half - 8.0}/> }
  </g>
}

// The owl leaves a leaf on each bar that it has lettered, so the hint isn't lost if the tile moves.
view HintTag(tile: Letter, x: F64) {
  <g class="hint" transform="translate({x} -28)">
    <path d="M -15 13 Q -19 -17 17 -15 Q 19 17 -15 13 Z"/>
    <text y="6">{words.capital(tile)}</text>
  </g>
}

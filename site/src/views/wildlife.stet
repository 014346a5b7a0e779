// The owl and the toadstools, which follow how the puzzle is going.
import ../game
import ../hand
import ../rules/layout

const middle: F64 = layout.width / 2.0

// The Hint button does the same as a click on the owl, so it's only scenery to a screen reader.
pub view Owl() {
  <g transform="translate({middle + 190.0} 104)" aria-hidden="true">
    <path class="bough" d="M -84 2 Q -10 -8 50 -4 Q 84 -4 108 -26 Q 90 8 46 10 Q -20 12 -84 42 Z"/>
    <path
      class="leaves"
      d="M 104 -22 q -6 -26 18 -38 q 8 26 -18 38 M 92 -8 q 22 -12 40 4 q -20 16 -40 -4 M 60 6 q 20 6 20 30 q -24 -6 -20 -30"
    />
    <g class="owl" class.delighted={game.is_solved} role="presentation" on.click={hand.ask_owl()}>
      <path
        class="coat"
        d="M -27 -84 L -13 -73 Q 0 -77 13 -73 L 27 -84 Q 40 -4 0 -2 Q -40 -4 -27 -84 Z"
      />
      <ellipse class="down" cy="-23" rx="16" ry="19"/>
      <path class="flecks" d="M -9 -29 l 3 4 l 3 -4 M 3 -29 l 3 4 l 3 -4 M -3 -18 l 3 4 l 3 -4"/>
      <path
        class="wings"
        d="M -30 -46 q 18 14 10 38 q -16 -12 -10 -38 M 30 -46 q -18 14 -10 38 q 16 -12 10 -38"
      />
      for x in [-12, 12] {
        <circle class="down" cx={x} cy="-56" r="13"/>
        if game.is_solved {
          <path class="smile" d="M {x - 6} -54 q 6 -8 12 0"/>
        } else {
          <circle class="eye" cx={x - 2} cy="-54" r="6"/>
        }
      }
      <path class="beak" d="M -4 -49 h 8 l -4 9 Z M -13 -5 h 8 v 7 h -8 Z M 5 -5 h 8 v 7 h -8 Z"/>
    </g>
  </g>
}

// There's a toadstool for each route, which glows while that route is a word.
pub view Toadstools() {
  live ground = layout.ground_y(game.staircase)

  <g aria-hidden="true">
    for turn, reading in game.readings key turn {
      side = if turn % 2 == 0 { -1.0 } else { 1.0 }
      step = F64(turn / 2)
      x = middle + side * (236.0 + step * 27.0)
      y = @ground + 26.0 - F64(turn / 2 % 2) * 30.0
      <g
        class="toadstool"
        class.lit={reading.verdict == :word}
        transform="translate({x} {y}) scale({1.15 - step * 0.09})"
      >
        <circle class="glow" cy="-22" r="48"/>
        <path class="stalk" d="M -4 -22 h 8 l 2 22 q -6 3 -12 0 Z"/>
        <path class="cap" d="M -19 -19 q 1 -20 19 -20 t 19 20 q -19 6 -38 0 Z"/>
        <path class="spots" d="M -9 -26 h 0.1 M 1 -32 h 0.1 M 9 -24 h 0.1"/>
      </g>
    }
  </g>
}

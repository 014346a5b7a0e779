// The picture of the staircase.
import ../game
import ../rules/layout
import ../rules/staircase { hopper }
import ./bar { Bar }
import ./tree { Paints, Tree }

pub view Stage() {
  live height = layout.ground_y(game.staircase) + 36.0
  live tracks = layout.tracks(game.staircase)

  <svg
    class="stage"
    preserveAspectRatio="xMidYMax meet"
    viewBox="0 0 {layout.width} {@height}"
    role="group"
    aria-label="The staircase"
  >
    <Paints/>
    <Tree staircase={game.staircase}/>
    // Each layer is laid for all the tracks at once, so that they blend where they meet.
    for layer in ["shadow", "rails", "groove"] {
      for at, track in @tracks key at {
        <path class="track track-{layer}" d={track.path(game.staircase)}/>
      }
    }
    for stop in hopper..game.staircase.bars.size {
      match game.staircase.stop(stop).exit {
        :fork(_, _) => <Switch stop={stop}/>
        :bowl => <Bowl bar={stop}/>
        :track(_) => {}
      }
    }
    <Hopper/>
    for bar in 0..game.staircase.bars.size { <Bar bar={bar}/> }
  </svg>
}

view Hopper() {
  <g transform={layout.center(game.staircase, hopper).translation()}>
    <path class="wood" d="M -62 -22 H 62 Q 54 14 18 20 v 8 h -36 v -8 Q -54 14 -62 -22 Z"/>
    <rect class="rim" x="-68" y="-27" width="136" height="11" rx="5.5"/>
  </g>
}

view Bowl(bar: Int) {
  <g transform={layout.bowl_point(game.staircase, bar).translation()}>
    <path class="wood" d="M -44 4 H 44 Q 42 32 0 32 Q -42 32 -44 4 Z"/>
    <rect class="rim" x="-48" y="0" width="96" height="9" rx="4.5"/>
  </g>
}

view Switch(stop: Int) {
  live pivot = layout.switch_point(game.staircase, stop)
  live target = game.staircase.pointed_at(stop, 0) else panic("a fork points somewhere")
  live lean = (layout.center(game.staircase, @target).x - @pivot.x).clamp(-1.0, 1.0)

  <g id="switch-{stop + 1}" transform={@pivot.translation()}>
    <path class="blade" d="M -8 0 L -3 31 Q 0 36 3 31 L 8 0 Z" style.rotate="{@lean * -74.0}deg"/>
    <circle class="pivot" r="9"/>
    <circle class="rivet" r="3"/>
  </g>
}

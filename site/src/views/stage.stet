// The picture of the staircase.
import ../game
import ../rolling
import ../rules/layout
import ../rules/staircase { hopper }
import ./balls { Effects, RestingBalls, RollingBall }
import ./bar { Bar }
import ./tree { Paints, Tree }
import ./wildlife { Owl, Toadstools }

// `pointed_turn` is a route that the player is pointing at in the list.
pub view Stage(pointed_turn: Int?) {
  live height = layout.ground_y(game.staircase) + 36.0
  live paths = layout.tracks(game.staircase).map(track => track.path(game.staircase))

  <svg
    class="stage"
    preserveAspectRatio="xMidYMax meet"
    viewBox="0 0 {layout.width} {@height}"
    role="group"
    aria-label="The staircase"
  >
    <Paints/>
    <Owl/>
    <Tree ground={layout.ground_y(game.staircase)}/>
    <Toadstools/>
    <Tracks paths={@paths}/>
    if (rolling.turn else pointed_turn) is some(turn) { <LitRoute turn={turn}/> }
    <RestingBalls/>
    for stop in hopper..game.staircase.bars.size {
      match game.staircase.stop(stop).exit {
        :fork(_, _) => <Switch stop={stop}/>
        :bowl => <Bowl transform={layout.bowl_point(game.staircase, stop).translation()}/>
        :track(_) => {}
      }
    }
    for bar, stop in game.staircase.bars key bar {
      <Bar
        bar={bar}
        center={layout.center(game.staircase, bar)}
        whereabouts="row {stop.row}"
        hinted={game.hinted.letters[bar]}
      />
    }
    <RollingBall/>
    <Hopper/>
    <Effects/>
  </svg>
}

// Each layer is laid for all the tracks at once, so that they blend where they meet.
pub view Tracks(paths: [Text]) {
  for layer in ["shadow", "rails", "groove"] {
    for at, path in paths key at { <path class="track track-{layer}" d={path}/> }
  }
}

pub view LitTrack(path: Str) { <path class="track lit" d={path}/> }

view LitRoute(turn: Int) {
  reading = game.readings.get(turn) else return

  for at, track in layout.tracks_along(reading.route) key at {
    <LitTrack path={track.path(game.staircase)}/>
  }
}

view Hopper() {
  <g
    class="hopper"
    role="presentation"
    on.click={rolling.roll_all()}
    transform={layout.center(game.staircase, hopper).translation()}
  >
    <Funnel/>
  </g>
}

pub view Funnel() {
  <path class="wood" d="M -62 -22 H 62 Q 54 14 18 20 v 8 h -36 v -8 Q -54 14 -62 -22 Z"/>
  <rect class="rim" x="-68" y="-27" width="136" height="11" rx="5.5"/>
}

pub view Bowl(...g) {
  <g ...>
    <path class="wood" d="M -44 4 H 44 Q 42 32 0 32 Q -42 32 -44 4 Z"/>
    <rect class="rim" x="-48" y="0" width="96" height="9" rx="4.5"/>
  </g>
}

view Switch(stop: Int) {
  live pivot = layout.switch_point(game.staircase, stop)
  live balls_past = rolling.balls_past(stop)
  live target = game.staircase.pointed_at(stop, @balls_past) else panic("a fork points somewhere")
  live lean = layout.center(game.staircase, @target).x - @pivot.x

  <g id="switch-{stop + 1}" transform={@pivot.translation()}>
    <path
      class="blade"
      class.left={@lean < 0.0}
      class.right={@lean > 0.0}
      d="M -9 0 L -3 36 Q 0 42 3 36 L 9 0 Z"
    />
    <circle class="pivot" r="9"/>
    <circle class="rivet" r="3"/>
  </g>
}

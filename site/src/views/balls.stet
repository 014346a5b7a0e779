// The balls, wherever they are, and what flies up when one hits a bar or lands.
import ../game
import ../rolling { Ball, Landing, Hit }
import ../rules/layout { Point }
import ../rules/staircase { hopper }
import ../rules/words { capital }

// Where the balls of a heap sit, from the first to arrive.
const heap: [(F64, F64)] = [
  (0.0, 0.0), (-23.0, -1.0), (23.0, -1.0), (-12.0, -19.0), (12.0, -19.0),
  (0.0, -37.0), (-34.0, -18.0), (34.0, -18.0), (-23.0, -37.0), (23.0, -37.0),
]

fn in_heap(base: Point, place: Int) -> Point {
  (x, y) = heap[place % heap.size]
  Point { x: base.x + x, y: base.y + y }
}

view WoodenBall(at: Point, is_dull: Bool = false, is_rolling: Bool = false) {
  <circle class="ball" class.dull={is_dull} class.rolling={is_rolling} cx={at.x} cy={at.y} r="13"/>
}

pub view RestingBalls() {
  live top = layout.center(game.staircase, hopper)

  <g class="waiting">
    for place in 0..rolling.waiting_count {
      <WoodenBall at={in_heap(Point { x: @top.x, y: @top.y - 28.0 }, place)}/>
    }
  </g>
  <g class="landed">
    for at, landing in rolling.landings {
      place = rolling.landings[..at].count(earlier => earlier.bar == landing.bar)
      bowl = layout.bowl_point(game.staircase, landing.bar)
      <WoodenBall at={in_heap(bowl, place)} is_dull={landing.verdict is :dull(_)}/>
    }
  </g>
}

fn has_gone_dull(ball: Ball) -> Bool {
  reading = game.readings[ball.turn]
  reading.verdict is :dull(from) and ball.beat >= F64(game.staircase.bars[reading.route[from]].row)
}

pub view RollingBall() {
  if rolling.ball is some(ball) {
    at = layout.ball_point(game.staircase, game.readings[ball.turn].route, ball.beat)
    <WoodenBall at={at} is_dull={has_gone_dull(ball)} is_rolling={true}/>
  }
}

pub view Effects() {
  <g class="effects" aria-hidden="true">
    for hit in rolling.hits { <Burst hit={hit}/> }
    if rolling.landings.last() is some(landing) {
      <Caption key={landing.turn} landing={landing}/>
    }
  </g>
}

view Burst(hit: Hit) {
  <g transform={layout.center(game.staircase, hit.bar).translation()}>
    match hit.sound {
      :ring(_) => {
        <rect class="ripple" x="-70" y="-28" width="140" height="60" rx="16"/>
        <path
          class="note"
          d="M 52 -62 v 24 a 7 5.5 -20 1 1 -3 -4 v -24 q 14 4 14 17 q -4 -9 -11 -9 Z"
        />
      }
      :thud(_) => <path class="dust" d="M -40 34 v 3 M -18 42 v 3 M 22 38 v 3 M 44 44 v 3"/>
      :tick => {}
    }
  </g>
}

view Caption(landing: Landing) {
  live bowl = layout.bowl_point(game.staircase, landing.bar)

  if landing.verdict == :word {
    <text class="caption" x={@bowl.x} y={@bowl.y + 38.0}>
      {landing.spelling
        .map(letter => capital(letter else panic("a word has no bare bar")))
        .join("")}
    </text>
  }
}

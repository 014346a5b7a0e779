// The picture of the draft, with a knob on each track that can be turned on or off.
import ../hand
import ../rules/bar_shape { Rect }
import ../rules/grid { Spot, TrackNumber, place_count }
import ../rules/layout { Point }
import ../rules/staircase { hopper }
import ../scene
import ../workshop
import ./bar { Bar, length_of }
import ./stage { Bowl, Funnel, LitTrack, Tracks }
import ./tree { Paints, Tree }

const ground: F64 = layout.ground_below(grid.position(place_count - 1).row) - 30.0

// The whole grid is always in the picture, so that nothing moves as bars come and go.
fn center_of(spot: Spot) -> Point {
  layout.point_at(grid.position(spot).row, F64(grid.position(spot).column))
}

fn path_between(from: Spot, to: Spot) -> Text { layout.plain_path(center_of(from), center_of(to)) }

const track_paths: List<Text> = grid.tracks.map(track => path_between(track.from, track.to))

// The tracks that have a knob, and those of them that are on.
live offered = workshop.draft.tracks_in_reach()
live laid = @offered.filter(number => workshop.draft.is_on[number])

// `lit_turn` is a route that the maker is pointing at in the list. Each layer lies over those
// before it, and so gets a tap before they do.
pub view Bench(lit_turn: Int?) {
  <svg
    class="bench"
    preserveAspectRatio="xMidYMax meet"
    viewBox="0 40 {layout.width} {ground - 30.0}"
    role="group"
    aria-label="The staircase"
  >
    <Paints/>
    <Tree ground={ground}/>
    <DraftTracks lit_turn={lit_turn}/>
    <g transform={center_of(hopper).translation()}><Funnel/></g>
    <VacantPlaces/>
    <DraftBars/>
    <Knobs/>
  </svg>
}

// A track that's off shows as a dotted plan, and a tap anywhere along one turns it on or off.
view DraftTracks(lit_turn: Int?) {
  for number in @offered { <path class="plan" d={track_paths[number]}/> }
  <Tracks paths={@laid.map(number => track_paths[number])}/>
  if lit_turn is some(turn) { <LitRoute turn={turn}/> }
  for number in @offered {
    <path class="along" role="presentation" d={track_paths[number]} on.click={hand.flip(number)}/>
  }
}

view LitRoute(turn: Int) {
  reading = scene.readings.get(turn) else return
  spots: List<Spot> = [hopper] + reading.route.map(bar => workshop.places[bar])

  for at in 1..spots.size { <LitTrack path={path_between(spots[at - 1], spots[at])}/> }
}

// A place with no bar is marked a little shorter than a bare one.
const vacancy: Rect = bar_shape.face(bar_shape.bare_length - 8.0).moved(0.0, 2.0)

view VacantPlaces() {
  for place in 0..place_count if not workshop.places.has(place) {
    <rect
      class="vacant"
      transform={center_of(place).translation()}
      x={vacancy.x}
      y={vacancy.y}
      width={vacancy.width}
      height={vacancy.height}
      rx={vacancy.rx}
    />
  }
}

// A bar that no track leaves has a bowl.
view DraftBars() {
  for bar, place in workshop.places key place {
    if not @laid.any(number => grid.tracks[number].from == place) {
      <Bowl transform="{center_of(place).translation()} translate(0 40) scale(0.55)"/>
    }
    <Bar bar={bar} center={center_of(place)} whereabouts={grid.name(place)}/>
  }
}

// The whole picture, with a hole for each bar.
fn all_but_the_bars() -> Text {
  var path = "M 0 0 H {layout.width} V {ground} H 0 Z"
  for bar, place in workshop.places {
    center = center_of(place)
    path.add(" {bar_shape.outline(length_of(bar)).moved(center.x, center.y).path()}")
  }

  path
}

// A knob is easy to hit, but its reach stops at the bars beside it.
view Knobs() {
  <clipPath id="off-the-bars"><path clip-rule="evenodd" d={all_but_the_bars()}/></clipPath>
  <g clip-path="url(#off-the-bars)">
    for number in @offered { <Knob number={number}/> }
  </g>
}

view Knob(number: TrackNumber) {
  live track = grid.tracks[number]
  live is_on = workshop.draft.is_on[number]

  <g
    class="knob"
    transform={center_of(@track.from).toward(center_of(@track.to), 0.5).translation()}
    role="switch"
    tabindex="0"
    aria-label="Track from {grid.name(@track.from)} to {grid.name(@track.to)}"
    aria-checked={@is_on}
    on.click={hand.flip(number)}
    on.keydown.enter.prevent={if not event.repeat { hand.flip(number) }}
    on.keydown.space.prevent={if not event.repeat { hand.flip(number) }}
  >
    <circle class="reach" r="30"/>
    <circle class="cap" r="15"/>
    <path class="sign" d={if @is_on { "M -7 0 h 14" } else { "M -7 0 h 14 M 0 -7 v 14" }}/>
  </g>
}

import random
import ./levels
import ./sketches {
  all_slants, benches, crossing, owl_and_crane, sketch, spelled, spot_names, track_named,
  track_names,
}

test "the grid has eighteen slanting tracks and eight straight ones, in an order that stays" {
  expect track_names.join(" ")
    == "H-1L H-2M H-1R 1L-2L 1L-3L 1L-2M 1R-2M 1R-3R 1R-2R 2L-4L 2L-3L 2M-3L 2M-4M 2M-3R 2R-3R"
      + " 2R-4R 3L-4L 3L-5L 3L-4M 3R-4M 3R-5R 3R-4R 4L-5L 4M-5L 4M-5R 4R-5R"
}

test "the first draft is The Crossing's staircase, bare" {
  expect Draft.first() == sketch(crossing)
  expect Draft.first().routes() == levels.level(2).puzzle.routes
}

test "a letter that's in use swaps, and a bar that goes takes its letter and tracks along" {
  var draft = sketch(crossing, "chatm")
  expect spelled(draft) == ["cat", "cam", "hat", "ham"]
  draft.place('t', 0)
  expect spelled(draft) == ["tac", "tam", "hac", "ham"]
  expect draft.readings().map(reading => reading.verdict) == [:dull(2), :word, :dull(2), :word]
  expect not draft.turn_on(track_named("H-2M"))
  draft.turn_off(track_named("H-1L"))
  expect draft == sketch("H-1R 1R-2M 2M-3L 2M-3R", "hacm")
  draft.turn_off(track_named("H-1R"))
  expect draft == sketch("") and draft.readings() == []
}

test "routes run from left to right, with a straight track between the slanting ones" {
  expect spelled(sketch(owl_and_crane, "ocwrlane")) == ["owl", "crane", "cane"]
  expect sketch(all_slants).bars().size == 12 and sketch(all_slants).routes().size == 18
  expect spelled(sketch(benches, "bpeuanrctkhs")).join(" ")
    == "bench bents bunch bunts punch punts parts parks"
}

test "text that the workshop couldn't have saved is no draft" {
  (tracks, letters) = each(
    ("1010011000101000000000000", "............"),
    ("10100110000101000000000000", "..........."),
    ("11100110000101000000000000", "............"),
    ("10100110000101000000000001", "............"),
    ("10100110000101000000000000", "..a........."),
    ("10100110000101000000000000", "aa.........."),
    ("10100110000101000000000000", "A..........."),
  )
  expect Draft.restored(tracks, letters) is none
}

// The model knows tracks and places only by their names, and follows a ball down them.
fn ways_from(spot: Str, tracks: [Text]) -> List<List<Text>> {
  next = tracks.filter_map(name => name.strip_prefix("{spot}-").map(to => Text(to)))
  if next.is_empty() { return [[]] }
  next.flat_map(to => ways_from(to, tracks).map(rest => [to] + rest))
}

test "a draft agrees with a plain list of tracks and letters" (seed: u16) {
  var rng = random.new(seed), draft = sketch(crossing)
  var tracks = words.words_in(crossing), letters = Map<Text, Letter>()
  for _ in 0..40 {
    number = rng.below(track_count)
    name = track_names[number]
    from = name.cut('-').0
    bars = ways_from("H", tracks).flat_map(way => way)
    if rng.chance(0.3) and not bars.is_empty() {
      (bar, letter) = (bars[rng.below(bars.size)], u8(97 + rng.below(6)))
      displaced = letters.swap_remove(bar)
      source = letters.keys().first_where(other => letters.get(other) == letter)
      letters.retain((_, other) => other != letter)
      if source is some(other) and displaced is some(moved) { letters[other] = moved }
      letters[bar] = letter
      draft.place(letter, spot_names[1..].find(bar) else panic("it's a place"))
    } else if not tracks.has(name) {
      has_room = tracks.count(other => other.starts_with(from)) < 2
      is_allowed = has_room and (from == "H" or bars.has(from))
      expect draft.turn_on(number) == is_allowed
      if is_allowed { tracks.push(name) }
    } else if rng.chance(0.4) {
      draft.turn_off(number)
      tracks.retain(other => other != name)
      left = ways_from("H", tracks).flat_map(way => way)
      tracks.retain(other => other.starts_with("H") or left.has(other[..2]))
      letters.retain((bar, _) => left.has(bar))
    }

    ways = ways_from("H", tracks).filter(way => not way.is_empty())
    places = draft.bars().map(place => spot_names[place + 1])
    expect draft.routes().map(route => route.map(bar => places[bar])).sorted() == ways.sorted()
    expect draft.is_on == track_names.map(other => tracks.has(other))
    expect draft.letters == spot_names[1..].map(bar => letters.get(bar))
    expect Draft.restored(draft.saved_tracks(), draft.saved_letters()) == draft
  }
}

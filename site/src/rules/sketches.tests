// What the tests of drafts share. They call the hopper H, and name a place by its row and its side,
// as in 1L, 2M or 5R. A track is named by its two ends, as in H-1L.
import ./draft { Draft }
import ./grid { TrackNumber }
import ./link

pub const spot_names: List<Text> = [
  "H", "1L", "1R", "2L", "2M", "2R", "3L", "3R", "4L", "4M", "4R", "5L", "5R",
]

pub const crossing = "H-1L H-1R 1L-2M 1R-2M 2M-3L 2M-3R"
pub const two_chains = "H-1L 1L-2L 2L-3L H-1R 1R-2R 2R-3R"
pub const owl_and_crane = "H-1L 1L-2L 2L-3L H-1R 1R-2M 1R-3R 2M-3R 3R-4M 4M-5L"

pub const all_slants: Text = "H-1L H-1R 1L-2L 1L-2M 1R-2M 1R-2R 2L-3L 2M-3L 2M-3R 2R-3R"
  + " 3L-4L 3L-4M 3R-4M 3R-4R 4L-5L 4M-5L 4M-5R 4R-5R"

// These are the slanting tracks that the first draft doesn't have.
pub const more_slants = "1L-2L 1R-2R 2L-3L 2R-3R 3L-4L 3L-4M 3R-4M 3R-4R 4L-5L 4M-5L 4M-5R 4R-5R"

pub const benches: Text = all_slants.replace("2M-3R ", "").replace("4M-5L ", "")

// This is about as many routes as a draft can have and still be lettered, as with "htuornibeasd".
pub const fifteen_routes: Text = "H-1L H-1R 1L-2L 1L-2M 1R-2M 1R-2R 2L-4L 2M-3L 2M-4M 2R-3R"
  + " 2R-4R 3L-5L 3L-4M 3R-4M 3R-4R 4L-5L 4M-5L 4M-5R 4R-5R"

pub const track_names: List<Text> =
  grid.tracks.map(track => "{spot_names[track.from + 1]}-{spot_names[track.to + 1]}")

pub fn track_named(name: Str) -> TrackNumber { track_names.find(name) else panic("no such track") }

// The letters go on the bars in reading order, with a dot for a bare one.
pub fn sketch(tracks: Str, letters: Str = "") -> Draft {
  is_on = track_names.map(name => tracks.contains(name))
  var draft = Draft.of(is_on, List.filled(grid.place_count, none)) else panic("it's no staircase")
  for bar, place in draft.bars() {
    if letters.bytes.get(bar) is some(letter) and letter != '.' { draft.place(letter, place) }
  }

  draft
}

// Any staircase at all. Each number says whether to try turning a track on, as most do.
pub fn grown(choices: [u8]) -> Draft {
  var draft = sketch("")
  for number, choice in choices {
    if choice % 3 != 1 { _ = draft.turn_on(number) }
  }

  draft
}

pub fn spelled(draft: Draft) -> List<Text> {
  draft.readings().map(reading => reading.spelling.map(letter => letter else '.').utf8_lossy())
}

pub const pets_name = "Pets & <b>hats</b>"
pub const pets_clue = "Café for a 🐈? 100% #1"

// What the workshop would share, if it asked nothing of the draft, the name or the clue.
pub fn code_of(draft: Draft, name: Str = "Test", clue: Str = "") -> Text {
  link.write((draft.saved_tracks(), draft.saved_letters(), name, clue))
}

pub fn pets_code() -> Text {
  code_of(sketch(crossing, "chatm"), name: pets_name, clue: pets_clue)
}

// The staircase that a maker is working on: which tracks are on, and the letters on its bars.
import ./board { Reading }
import ./fill
import ./grid { Place, Spot, TrackNumber, place_count, track_count }
import ./staircase { Exit, Route, Staircase, Stop, hopper }
import ./words { Letter }

// `is_on` has an entry for each of the grid's tracks, and `letters` for each of its places.
pub type Draft { pub readonly is_on: List<Bool>, pub readonly letters: List<Letter?> }
  claim is_draft(@is_on, @letters)

pub spec fn is_draft(is_on: [Bool], letters: [Letter?]) -> Bool {
  is_on.size == track_count
    and letters.size == place_count
    and are_supported(is_on)
    and has_no_three_way_fork(is_on)
    and are_on_bars(letters, is_on)
}

spec fn is_entered(is_on: [Bool], spot: Int) -> Bool {
  spot == hopper or any number, track in grid.tracks { is_on[number] and track.to == spot }
}

// Tracks only lead downhill, so this means that a ball can reach whatever a track enters.
spec fn are_supported(is_on: [Bool]) -> Bool {
  every number, track in grid.tracks {
    if is_on[number] { is_entered(is_on, track.from) }
  }
}

// A spot's tracks are next to each other in the grid's list, and it has three at the most.
spec fn has_no_three_way_fork(is_on: [Bool]) -> Bool {
  every last in 2..track_count {
    if grid.tracks[last - 2].from == grid.tracks[last].from {
      not (is_on[last - 2] and is_on[last - 1] and is_on[last])
    }
  }
}

// Only a bar has a letter, and no letter is on two.
spec fn are_on_bars(letters: [Letter?], is_on: [Bool]) -> Bool {
  every place, letter in letters {
    if letter is some(tile) {
      'a' <= tile <= 'z'
        and is_entered(is_on, place)
        and every other in 0..place { letters[other] != tile }
    }
  }
}

fn is_reached(is_on: [Bool], spot: Spot) -> Bool {
  proved require is_on.size == track_count
  claim result == is_entered(is_on, spot)

  for number, track in grid.tracks {
    if is_on[number] and track.to == spot { return true }
  }

  spot == hopper
}

// Returns none unless the workshop could have made this.
pub fn Draft.of(take is_on: List<Bool>, take letters: List<Letter?>) -> Draft? {
  claim (result is not none) == is_draft(is_on, letters)
  claim if result is some(draft) { draft.is_on == is_on and draft.letters == letters }

  if is_on.size != track_count or letters.size != place_count { return none }
  for number, track in grid.tracks {
    if is_on[number] and not is_reached(is_on, track.from) { return none }
  }

  for last in 2..track_count {
    is_one_spot = grid.tracks[last - 2].from == grid.tracks[last].from
    if is_one_spot and is_on[last - 2] and is_on[last - 1] and is_on[last] { return none }
  }

  for place, letter in letters {
    tile = letter else continue
    if tile is not 'a'..='z' or not is_reached(is_on, place) { return none }
    if letters[..place].has(letter) { return none }
  }

  Draft { is_on, letters }
}

// The Crossing's staircase, bare.
pub fn Draft.first() -> Draft {
  Draft.restored("10100110000101000000000000", "............") else panic("it's a draft")
}

// Whether a ball can get here, which for a place means that it has a bar.
pub fn Draft.reaches(self, spot: Spot) -> Bool { is_reached(@is_on, spot) }

// The tracks that leave the hopper or a bar, whether they're on or off.
pub fn Draft.tracks_in_reach(self) -> List<TrackNumber> {
  var numbers = List<TrackNumber>()
  for number, track in grid.tracks {
    if @reaches(track.from) { numbers.push(number) }
  }

  numbers
}

// Returns false, and changes nothing, if two others leave the same spot, or no ball gets there.
pub fn Draft.turn_on(edit self, number: TrackNumber) -> Bool {
  claim @letters == old @letters
  claim @is_on == if result { (old @is_on).with_item_at(number, true) } else { old @is_on }
  claim result == is_draft((old @is_on).with_item_at(number, true), @letters)

  var is_on = copy @is_on
  is_on[number] = true
  self = Draft.of(is_on, copy @letters) else return false
  true
}

// A bar that no ball can reach any more goes, and takes its letter and its tracks along.
pub fn Draft.turn_off(edit self, number: TrackNumber) {
  claim every other, track in grid.tracks {
    @is_on[other] == ((old @is_on)[other] and other != number and is_entered(@is_on, track.from))
  }

  claim every place, before in old @letters {
    @letters[place] == if is_entered(@is_on, place) { before } else { none }
  }

  // Every track into a spot comes before those that leave it, so one pass is enough.
  var is_on = List.filled(track_count, false)
  for other, track in grid.tracks {
    is_on[other] = @is_on[other] and other != number and is_reached(is_on, track.from)
  }

  letters = List.filled_by(place_count, place => if is_reached(is_on, place) {
    @letters[place]
  } else {
    none
  })

  self = Draft { is_on, letters }
}

// Whatever was on the bar goes to where the letter came from, which may be the rack.
pub fn Draft.place(edit self, letter: Letter, place: Place) {
  require 'a' <= letter <= 'z' and @reaches(place)
  claim @letters[place] == letter and @is_on == old @is_on
  claim every other, before in old @letters {
    if other != place {
      @letters[other] == if before == letter { (old @letters)[place] } else { before }
    }
  }

  if @letters.find(some(letter)) is some(from) { @letters[from] = @letters[place] }
  @letters[place] = letter
}

pub fn Draft.take_off(edit self, place: Place) {
  claim @is_on == old @is_on and @letters == (old @letters).with_item_at(place, none)

  @letters[place] = none
}

// The place of each of the staircase's bars.
pub fn Draft.bars(self) -> List<Place> {
  claim every place: Place { result.has(place) == is_entered(@is_on, place) }

  var bars = List<Place>()
  for place in 0..place_count {
    if @reaches(place) { bars.push(place) }
  }

  bars
}

// What each of the staircase's bars holds.
pub fn Draft.on_bars(self) -> List<Letter?> { @bars().map(place => @letters[place]) }

// This is none while no track leaves the hopper.
pub fn Draft.staircase(self) -> Staircase? {
  bars = @bars()
  Staircase.of(@stop_at(hopper, bars), bars.map(place => @stop_at(place, bars)))
}

fn Draft.stop_at(self, spot: Spot, bars: [Place]) -> Stop {
  var targets = List<Int>()
  for number, track in grid.tracks {
    if @is_on[number] and track.from == spot {
      targets.push(bars.find(track.to) else panic("a track that's on leads to a bar"))
    }
  }

  exit = Exit.to(targets) else panic("at most two tracks leave a spot")
  Stop { column: grid.position(spot).column, row: grid.position(spot).row, exit }
}

pub fn Draft.routes(self) -> List<Route> { @staircase()?.routes() else [] }

pub fn Draft.readings(self) -> List<Reading> {
  letters = @on_bars()
  @routes().map(route => Reading.of(route, letters, words.listed))
}

// Letters the bare bars to make every route a word. Returns none if there's no way, or no route.
pub fn Draft.filled(self) -> Draft? {
  claim if result is some(after) {
    after.is_on == @is_on
      and every place, letter in @letters { letter is none or after.letters[place] == letter }
  }

  answer = try fill.fill(try @staircase(), @on_bars())
  bars = @bars()
  letters = List.filled_by(place_count, place => {
    if bars.find(place) is some(bar) { some(answer[bar]) } else { none }
  })

  Draft.of(copy @is_on, letters) else panic("Fill puts a different small letter on each bar")
}

// A 1 for each track that's on, and a 0 for each that's off.
pub fn Draft.saved_tracks(self) -> Text {
  @is_on.map(is_laid => if is_laid { u8('1') } else { u8('0') }).utf8_lossy()
}

pub fn Draft.saved_letters(self) -> Text { board.as_text(@letters) }

pub fn Draft.restored(tracks: Str, letters: Str) -> Draft? {
  Draft.of(
    tracks.bytes.map(mark => mark == '1'),
    letters.bytes.map(mark => if mark == '.' { none } else { some(mark) }),
  )
}

pub proof fn survives_saving(draft: Draft) {
  claim Draft.restored(draft.saved_tracks(), draft.saved_letters()) == draft
}

// This doesn't lean on the order of the grid's tracks, as the type's claim does.
pub proof fn at_most_two_leave(
  draft: Draft,
  one: TrackNumber,
  two: TrackNumber,
  three: TrackNumber,
) {
  require one < two < three and draft.is_on[one] and draft.is_on[two] and draft.is_on[three]
  claim not (grid.tracks[one].from == grid.tracks[two].from == grid.tracks[three].from)
}

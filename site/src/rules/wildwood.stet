// Past the end of the trail, a puzzle is grown from its number, so it's the same for everyone.
import random
import ./drawing
import ./puzzle { Puzzle }
import ./search
import ./shapes
import ./words

// A wildwood puzzle is grown from these words, though any listed ones solve it. Fill tries them
// first too, but a made puzzle may need others.
const familiar_text: Str = embed "familiar.txt"
pub const familiar: List<Text> = words.words_in(familiar_text)

// The search tries every lettering if it has to, so the seed can't make it fail.
pub fn puzzle(number: Int) -> Puzzle {
  shape = shapes.drawings[number.floor_mod(shapes.drawings.size)]
  staircase = drawing.read(shape)?.staircase else panic("a wildwood shape is badly drawn")
  var rng = random.new(number), alphabet = copy words.alphabet
  rng.shuffle(edit alphabet)
  answer = search.letterings(staircase, alphabet, familiar, limit: 1).first()
    else panic("a wildwood shape can't be lettered")
  Puzzle.of(staircase, answer) else panic("a familiar word isn't listed")
}

const plants = [
  "Alder", "Bramble", "Foxglove", "Hazel", "Juniper", "Larch", "Nettle", "Rowan", "Sorrel",
  "Willow", "Yarrow", "Bracken", "Holly",
]

const places = ["Dell", "Ridge", "Thicket", "Ford", "Knoll", "Spinney", "Gully"]

pub fn name(number: Int) -> Text {
  "{plants[number.floor_mod(plants.size)]} {places[number.floor_mod(places.size)]}"
}

pub fn clue(grown: Puzzle) -> Text {
  initials = Set.of(grown.routes.map(route => words.capital(grown.answer[route[0]])))
  "Try words that begin with {initials.keys().sorted().join(" or ")}."
}

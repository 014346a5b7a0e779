import codec
import ./sketches { code_of, crossing, pets_clue, pets_code, pets_name, sketch, two_chains }

fn pets() -> Draft { sketch(crossing, "chatm") }

// People have been sent links like this one, so any later page has to read it the same way.
const known_code: Text = "At4gIlsiMTAxMDAxMTAwMDAxMDEwMDAwMDAwMDAwMDAiLCJjaC5hLnRtLi4uLi4iLC"
  + "JQZXRzICYgPGI-aGF0czwvYj4iLCJDYWbDqSBmb3IgYSDwn5CIPyAxMDAlICMxIl0"

test "a known code opens its puzzle, and that puzzle still has that code" {
  made = Made.from_code(known_code) else panic("it's a puzzle")
  expect made.name == pets_name and made.clue == pets_clue
  expect made.puzzle.answer == "chatm".bytes and made.puzzle.tiles == "achmt".bytes
  expect made.puzzle.routes == [[0, 2, 3], [0, 2, 4], [1, 2, 3], [1, 2, 4]]
  expect Made.of(pets(), pets_name, pets_clue).code() == known_code
}

test "a code doesn't show the words, the letters or the name" {
  for word in ["cat", "cam", "hat", "ham", "pets"] {
    expect not pets_code().lower_ascii().contains(word)
  }
}

test "a draft can't be shared without two routes, all of them words" {
  expect Made.of(sketch(""), "", "") fails Flaw.too_few_routes
  expect Made.of(sketch("H-1R 1R-2M 2M-3L", "hat"), "", "") fails Flaw.too_few_routes
  expect Made.of(sketch(crossing, "chat."), "", "") fails Flaw.bare_bar
  expect Made.of(sketch(crossing, "thacm"), "", "") fails Flaw.unlisted_word
  expect Made.of(sketch("H-1L H-1R", "ai"), "", "") fails Flaw.unlisted_word
  expect Made.of(sketch("H-1R 1R-2M 2M-3L 2M-3R", "hatm"), "", "").puzzle.routes.size == 2
}

test "a name has up to 24 characters and a clue up to 80, however many bytes they take" {
  mark = each("a", "é", "🐈")
  made = Made.of(pets(), mark.repeat(24), mark.repeat(80))
  expect Made.from_code(made.code()) == made
  expect Made.of(pets(), mark.repeat(25), "") fails Flaw.long_name
  expect Made.of(pets(), "", mark.repeat(81)) fails Flaw.long_clue
  expect Made.of(pets(), each("", "  ", "\u{a0}\u{3000}"), "").name == "A made puzzle"
}

test "any name and clue come back exactly" (name: Text, clue: Text) {
  made = Made.of(pets(), name, clue) catch _ { return }
  expect Made.from_code(made.code()) == made
  expect made.code().bytes.last() is some('a'..='z' | 'A'..='Z' | '0'..='9')
}

test "any difference in tracks, lettering, name or clue makes another puzzle" {
  codes = [
    Made.of(sketch(two_chains, "obwalt"), "Pair", ""),
    Made.of(sketch(two_chains, "boawtl"), "Pair", ""),
    Made.of(sketch("H-1L 1L-2M 2M-3L H-1R 1R-2R 2R-3R", "obwalt"), "Pair", ""),
    Made.of(sketch(two_chains, "obwalt"), "Pair ", ""),
    Made.of(sketch(two_chains, "obwalt"), "Pai", "r"),
    Made.of(sketch(two_chains, "obwalt"), "Pair", "r"),
  ].map(made => made.code())
  expect Set.of(codes).size == 6
}

test "a code that's cut short, added to, or changed in any one place opens nothing" {
  code = pets_code()
  for at in 0..code.size {
    expect Made.from_code(code[..at]) is none and Made.from_code(code[at + 1..]) is none
    for mark in ["A", "b", "7", "-", "="] {
      changed = code[..at] + mark + code[at + 1..]
      expect changed == code or Made.from_code(changed) is none
      expect Made.from_code(code + mark) is none
    }
  }
}

test "a well-formed code opens nothing that the workshop couldn't have shared" {
  (tracks, letters) = (pets().saved_tracks(), pets().saved_letters())
  expect Made.from_code(link.write((tracks, letters, "Test", ""))) is not none
  for code in [
    code_of(sketch(crossing, "thacm")),
    code_of(sketch(crossing, "chat.")),
    code_of(sketch("H-1R 1R-2M 2M-3L", "hat")),
    code_of(sketch("")),
    code_of(pets(), name: ""),
    code_of(pets(), name: "a".repeat(25)),
    code_of(pets(), name: "Two\nlines"),
    code_of(pets(), clue: "a".repeat(81)),
    link.write((tracks.replace("0", "2"), letters, "Test", "")),
    link.write(("111" + tracks[3..], letters, "Test", "")),
    link.write((tracks[..25] + "1", letters, "Test", "")),
    link.write((tracks, letters[..11] + "z", "Test", "")),
    link.write((tracks, letters.replace("h", "c"), "Test", "")),
    link.write((tracks, letters.upper_ascii(), "Test", "")),
  ] {
    expect Made.from_code(code) is none
  }
}

test "no other text is a code" (text: Text, bytes: List<u8>) {
  expect Made.from_code(text) is none and Made.from_code(codec.base64_url(bytes)) is none
}

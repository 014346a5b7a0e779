test "a word is struck in either case, and whatever spaces are around it" {
  var struck = Struck {}
  expect struck.strike(each("fatso", "FATSO", " Fatso ", "\tfatso\u{a0}")) == "fatso"
  expect struck.in_order() == ["fatso"]
}

test "anything but a listed word is refused, and so is one that's struck already" {
  var struck = Struck { words: Set.of(["fatso"]) }
  expect struck.strike(each("", " ", "zzzz", "fat so", "fog log", "fóg")) fails Refusal.not_listed
  expect struck.strike(" FATSO") fails Refusal.already_struck
  expect struck.words.keys() == ["fatso"]
}

test "words are in alphabetical order whatever their length, and an unlisted one is left out" {
  struck = Struck { words: Set.of(["zoo", "fatso", "FOG", "crap", "fat", "zzzz", "abbey"]) }
  expect struck.in_order() == ["abbey", "crap", "fat", "fatso", "zoo"]
}

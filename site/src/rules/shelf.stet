// The made puzzles that a player has opened or shared. They're saved apart from the numbered ones,
// so that nothing here can cost that progress.
import json { Json, RawJson }

// `attempts` goes by each puzzle's code, oldest first. An attempt is left unread until it's needed,
// so a damaged one spoils no other. `last_opened` is none if a numbered puzzle was opened since.
pub data Shelf { last_opened: Text? = none, attempts: Map<Text, RawJson> = Map() }
pub Shelf is Json

pub fn Shelf.record(edit self, code: Str, take attempt: RawJson) {
  claim @attempts.has(code) and @last_opened == code
  claim every other: Text {
    other == code or identical(@attempts.get(other), (old @attempts).get(other))
  }

  @attempts[code] = attempt
  @last_opened = code
}

// Adds a puzzle as the newest, without opening it. One that's there keeps its place and its
// attempt.
pub fn Shelf.keep(edit self, code: Str, take bare: RawJson) {
  claim @last_opened == old @last_opened
  claim if (old @attempts).has(code) {
    identical(self, old self)
  } else {
    @attempts.keys() == (old @attempts).keys() + [code]
      and identical(@attempts.get(code), some(bare))
  }

  claim every other: Text {
    other == code or identical(@attempts.get(other), (old @attempts).get(other))
  }

  if not @attempts.has(code) { @attempts[code] = bare }
}

pub fn Shelf.remove(edit self, code: Str) {
  claim not @attempts.has(code) and @last_opened != code
  claim every other: Text {
    other == code or identical(@attempts.get(other), (old @attempts).get(other))
  }

  @attempts.retain((other, _) => other != code)
  if @last_opened == code { @last_opened = none }
}

// The made puzzles that a player has opened. They're saved apart from the numbered ones, so that
// nothing here can cost that progress.
import json { Json, RawJson }

// `attempts` goes by each puzzle's code, oldest first. An attempt is left unread until it's needed,
// so a damaged one spoils no other. `last_opened` is none if a numbered puzzle was opened since.
pub data Shelf { last_opened: Text? = none, attempts: Map<Text, RawJson> = Map() }
pub Shelf is Json

pub fn Shelf.record(edit self, code: Str, take attempt: RawJson) {
  claim @attempts.has(code) and @last_opened == code
  claim every other: Text {
    other == code or identical(@attempts.get(other), (old @attempts).get(other))
  }

  @attempts[code] = attempt
  @last_opened = code
}

pub fn Shelf.remove(edit self, code: Str) {
  claim not @attempts.has(code) and @last_opened != code
  claim every other: Text {
    other == code or identical(@attempts.get(other), (old @attempts).get(other))
  }

  @attempts.retain((other, _) => other != code)
  if @last_opened == code { @last_opened = none }
}

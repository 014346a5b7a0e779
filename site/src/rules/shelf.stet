// The made puzzles that a player has opened or shared. They're saved apart from the numbered ones,
// so that nothing here can cost that progress.
import json { Json, RawJson }
import ./attempt { Attempt, Event }

// `attempts` goes by each puzzle's code, oldest first. An attempt is left unread until it's needed,
// so a damaged one spoils no other. `last_opened` is none if a numbered puzzle was opened since.
pub type Shelf {
  pub readonly last_opened: Text? = none,
  pub readonly attempts: Map<Text, RawJson> = Map(),
}

pub Shelf is Json

pub fn Shelf.new() -> Shelf { Shelf {} }

// A puzzle whose attempt can't be read starts over.
pub fn Shelf.attempt(self, code: Str) -> Attempt {
  saved = @attempts.get(code) else return Attempt {}
  json.try_decode<Attempt>(saved.text()) else Attempt {}
}

// Even a puzzle that has only been opened gets an entry, since that's what puts it on the map.
pub fn Shelf.record(edit self, code: Str, event: Event) {
  claim @attempts.has(code) and @attempt(code) == (old @attempt(code)).after(event)
  claim if event.is_visit() { @last_opened == code } else { @last_opened == old @last_opened }
  claim every other: Text {
    other == code or identical(@attempts.get(other), (old @attempts).get(other))
  }

  @attempts[code] = json.encode_raw(@attempt(code).after(event))
  if event.is_visit() { @last_opened = code }
}

pub fn Shelf.forget_last_opened(edit self) {
  claim @last_opened is none and identical(@attempts, old @attempts)

  @last_opened = none
}

// Adds a puzzle as the newest, without opening it. One that's there keeps its place and its
// attempt.
pub fn Shelf.add(edit self, code: Str) {
  claim @last_opened == old @last_opened
  claim if (old @attempts).has(code) {
    identical(self, old self)
  } else {
    @attempts.keys() == (old @attempts).keys() + [code]
      and identical(@attempts.get(code), some(json.encode_raw(Attempt {})))
  }

  claim every other: Text {
    other == code or identical(@attempts.get(other), (old @attempts).get(other))
  }

  if not @attempts.has(code) { @attempts[code] = json.encode_raw(Attempt {}) }
}

pub fn Shelf.remove(edit self, code: Str) {
  claim not @attempts.has(code) and @last_opened != code
  claim every other: Text {
    other == code or identical(@attempts.get(other), (old @attempts).get(other))
  }

  @attempts.retain((other, _) => other != code)
  if @last_opened == code { @last_opened = none }
}

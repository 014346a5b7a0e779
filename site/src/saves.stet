// The player's progress in every puzzle, as the browser keeps it. There's one save for the numbered
// puzzles and another for the made ones, and only this file knows which a puzzle is in. The mute
// button's setting is here too, since it has always been in the first.
import storage
import ./game
import ./rules/attempt { Attempt, Event }
import ./rules/board { Board }
import ./rules/levels { Id, Level, Number }
import ./rules/progress { Progress }
import ./rules/shelf { Shelf }
import ./rules/trail

// When another tab changes either save, the open puzzle follows.
live numbered = storage.slot("forest-xylophone", Progress(), on.outside_change: game.catch_up())
live made = storage.slot("forest-xylophone-made", Shelf(), on.outside_change: game.catch_up())

pub live is_muted = @numbered.value.is_muted

pub fn set_muted(is_silent: Bool) { @numbered.change(it => it.is_muted = is_silent) }

// A tab that's frozen, or in the back/forward cache, isn't told of another's saves.
pub fn read_again() {
  @numbered.read_again()
  @made.read_again()
}

pub fn attempt_at(id: Id) -> Attempt {
  match id {
    :numbered(number) => @numbered.value.attempt(number)
    :made(code) => @made.value.attempt(code)
  }
}

pub fn board_of(level: Level) -> Board {
  Board.restored(level.puzzle, attempt_at(level.id).letters)
}

pub fn hints_of(level: Level) -> Board { Board.restored(level.puzzle, attempt_at(level.id).hints) }

pub fn was_solved(id: Id) -> Bool { attempt_at(id).was_solved }

pub fn record(id: Id, event: Event) {
  match id {
    :numbered(number) => {
      @numbered.change(it => it.record(number, event))
      if event.is_visit() { forget_last_made() }
    }
    :made(code) => @made.change(it => it.record(code, event))
  }
}

// A reload opens the last made puzzle if there's one, and otherwise the last numbered one.
pub fn last_opened() -> Level { last_made() else last_numbered() }

pub fn last_numbered() -> Level { levels.level(Number.of(@numbered.value.last_opened) else 1) }

fn last_made() -> Level? { levels.from_code(try @made.value.last_opened) }

fn forget_last_made() {
  @made.read_again()
  if @made.value.last_opened is not none { @made.change(it => it.forget_last_opened()) }
}

// Every puzzle that has a saved attempt.
pub fn attempted() -> List<Id> {
  @numbered.value.attempts.keys().filter_map(key => Number.of(key).map(it => Id.numbered(it)))
    + @made.value.attempts.keys().map(code => Id.made(code))
}

// The first puzzle past the end of the trail that hasn't been solved.
pub fn next_wild() -> Number {
  var number = trail.clearings.size + 1
  while @numbered.value.attempt(number).was_solved { number += 1 }
  Number.of(number) else 1
}

// Newest first. One that no longer works is left out, but stays in storage.
pub fn made_levels() -> List<Level> {
  @made.value.attempts.keys().reversed().filter_map(code => levels.from_code(code))
}

pub fn add_to_map(code: Str) { @made.change(it => it.add(code)) }

pub fn remove_from_map(code: Str) { @made.change(it => it.remove(code)) }

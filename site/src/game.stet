// The puzzle that's being played, every change that the player can make to it, and what's saved.
import json { Json }
import storage
import extra/undo
import ./rules/board { Board }
import ./rules/hints { Hint }
import ./rules/levels { Id, Level, Number }
import ./rules/shelf { Shelf }
import ./rules/struck { Struck }
import ./rules/trail
import ./rules/vocabulary { Vocabulary }
import ./rules/words { Letter }

// `was_solved` stays true if the tiles are moved again afterward.
data Attempt { letters: Text = "", hints: Text = "", was_solved: Bool = false }
Attempt is Json

data Progress { last_opened: Int = 1, attempts: Map<Int, Attempt> = Map(), is_muted: Bool = false }
Progress is Json

live progress = storage.slot("forest-xylophone", Progress {}, on.outside_change: catch_up())
live shelf = storage.slot("forest-xylophone-made", Shelf {}, on.outside_change: catch_up())
live strikes = storage.slot("forest-xylophone-struck", Struck {})

// Each tab keeps its own puzzle open, and tabs that have the same one share its tiles and hints.
pub var level = last_made() else last_numbered()
pub var board = saved_board(@level)
pub var hinted = saved_hints(@level)
var history = undo.History<Board>.new()

// The tiles and the owl's marks always belong to the puzzle that's open.
tested claim @board.puzzle == @level.puzzle and @hinted.puzzle == @level.puzzle

pub live struck = @strikes.value
pub live puzzle = @board.puzzle
pub live staircase = @puzzle.staircase
pub live vocabulary = Vocabulary(@level.puzzle, @struck)
pub live readings = @board.readings(@vocabulary.words)
pub live is_solved = @board.is_solved(@vocabulary.words)
pub live can_undo = @history.can_undo()
pub live is_bare = @board.letters.all(letter => letter is none)
pub live is_muted = @progress.value.is_muted

fn last_made() -> Level? { levels.from_code(try @shelf.value.last_opened) }

pub fn last_numbered() -> Level { levels.level(Number.of(@progress.value.last_opened) else 1) }

fn attempt_at(id: Id) -> Attempt {
  match id {
    :numbered(number) => @progress.value.attempts.get(number) else Attempt {}
    :made(code) => attempt_on(@shelf.value, code)
  }
}

// A made puzzle whose attempt can't be read starts over.
fn attempt_on(kept: Shelf, code: Str) -> Attempt {
  saved = kept.attempts.get(code) else return Attempt {}
  json.try_decode<Attempt>(saved.text()) else Attempt {}
}

fn saved_board(opened: Level) -> Board {
  Board.restored(opened.puzzle, attempt_at(opened.id).letters)
}

fn saved_hints(opened: Level) -> Board {
  Board.restored(opened.puzzle, attempt_at(opened.id).hints)
}

pub fn was_solved(id: Id) -> Bool { attempt_at(id).was_solved }

// The first puzzle past the end of the trail that hasn't been solved.
pub fn next_wild() -> Number {
  var number = trail.clearings.size + 1
  while @progress.value.attempts.get(number)?.was_solved == true { number += 1 }
  Number.of(number) else 1
}

pub fn open(chosen: Level) {
  if chosen.id != @level.id {
    @level = chosen
    @board = saved_board(@level)
    @hinted = saved_hints(@level)
    @history.clear()
  }

  record(none)
}

// Newest first. One that no longer works is left out, but stays in storage.
pub fn made_levels() -> List<Level> {
  @shelf.value.attempts.keys().reversed().filter_map(code => levels.from_code(code))
}

// Puts a made puzzle on the map, and leaves the open one open.
pub fn keep(code: Str) {
  @shelf.change(it => it.keep(code, json.encode_raw(Attempt {})))
}

pub fn remove(code: Str) { @shelf.change(it => it.remove(code)) }

// Takes in what another tab has done to this puzzle. Undo would erase that, so it starts over.
fn catch_up() {
  @progress.read_again()
  @shelf.read_again()
  @strikes.read_again()
  (latest_board, latest_hints) = (saved_board(@level), saved_hints(@level))
  if latest_board == @board and latest_hints == @hinted { return }
  @board = latest_board
  @hinted = latest_hints
  @history.clear()
}

fn save() {
  latest = Attempt { letters: @board.saved(), hints: @hinted.saved(), was_solved: @is_solved }
  record(latest)
}

fn Attempt.after(self, before: Attempt?) -> Attempt {
  Attempt { ..self, was_solved: @was_solved or before?.was_solved == true }
}

// Saves which puzzle is open, and its attempt if there's a new one.
fn record(latest: Attempt?) {
  match @level.id {
    :numbered(number) => {
      @progress.change(it => {
        if latest is some(attempt) { it.attempts[number] = attempt.after(it.attempts.get(number)) }
        it.last_opened = number
      })

      @shelf.read_again()
      if @shelf.value.last_opened is not none { @shelf.change(it => it.last_opened = none) }
    }
    :made(code) => @shelf.change(it => {
      before = attempt_on(it, code)
      it.record(code, json.encode_raw((latest else before).after(before)))
    })
  }
}

fn change(make_change: fn(edit Board)) {
  catch_up()
  @history.change(edit @board, make_change)
  save()
}

pub fn place(tile: Letter, bar: Int) { change(it => it.place(tile, bar)) }

pub fn take_off(bar: Int) { change(it => it.take_off(bar)) }

// The owl's marks stay until the puzzle is done, and then it can be played afresh.
pub fn clear() {
  catch_up()
  if @is_solved { @hinted = Board(@puzzle) }
  @history.change(edit @board, it => it = Board(it.puzzle))
  save()
}

// Marks the next hint on its bar, and leaves the caller to move the tile.
pub fn draw_hint() -> Hint? {
  catch_up()
  hint = try hints.give(@board, edit @hinted, @vocabulary)
  save()
  hint
}

pub fn take_back() {
  catch_up()
  if @history.undo(edit @board) { save() }
}

// Returns the word as the list spells it.
pub fn strike(typed: Str) -> Text {
  word = @strikes.change(it => it.strike(typed))
  mark_newly_solved()
  word
}

pub fn bring_back(word: Str) {
  @strikes.change(it => it.bring_back(word))
  mark_newly_solved()
}

// When a word comes to count, any saved puzzle may be solved with no move. Even a strike can do
// that, by leaving a puzzle in need of a word that was struck before.
fn mark_newly_solved() {
  catch_up()
  for key in @progress.value.attempts.keys() {
    number = Number.of(key) else continue
    if is_full_and_unmarked(:numbered(number)) and is_solved_as_saved(levels.level(number)) {
      @progress.change(it => it.attempts.get_or_insert(number, Attempt {}).was_solved = true)
    }
  }

  for code in @shelf.value.attempts.keys() {
    if is_full_and_unmarked(:made(code))
        and is_solved_as_saved(levels.from_code(code) else continue) {
      @shelf.change(it => {
        it.attempts[code] = json.encode_raw(Attempt { ..attempt_on(it, code), was_solved: true })
      })
    }
  }
}

// Few are, which saves growing every puzzle that has been played.
fn is_full_and_unmarked(id: Id) -> Bool {
  attempt = attempt_at(id)
  not attempt.was_solved and not attempt.letters.is_empty() and not attempt.letters.has('.')
}

fn is_solved_as_saved(saved: Level) -> Bool {
  saved_board(saved).is_solved(Vocabulary(saved.puzzle, @struck).words)
}

pub fn set_muted(is_silent: Bool) { @progress.change(it => it.is_muted = is_silent) }

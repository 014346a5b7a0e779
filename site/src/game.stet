// The puzzle that's being played, every change that the player can make to it, and what's saved.
import json { Json }
import storage
import extra/undo
import ./rules/board { Board }
import ./rules/hints { Hint }
import ./rules/levels { Level, Number }
import ./rules/trail
import ./rules/words { Letter }

// `was_solved` stays true if the tiles are moved again afterward.
data Attempt { letters: Text = "", hints: Text = "", was_solved: Bool = false }
Attempt is Json

data Progress { last_opened: Int = 1, attempts: Map<Int, Attempt> = Map(), is_muted: Bool = false }
Progress is Json

live progress = storage.slot("forest-xylophone", Progress {}, on.outside_change: catch_up())

// Each tab keeps its own puzzle open, and tabs that have the same one share its tiles and hints.
pub var level = levels.level(Number.of(@progress.value.last_opened) else 1)
pub var board = saved_board(@level)
pub var hinted = saved_hints(@level)
var history = undo.History<Board>.new()

// The tiles and the owl's marks always belong to the puzzle that's open.
tested claim @board.puzzle == @level.puzzle and @hinted.puzzle == @level.puzzle

pub live puzzle = @board.puzzle
pub live staircase = @puzzle.staircase
pub live readings = @board.readings()
pub live is_solved = @board.is_solved()
pub live can_undo = @history.can_undo()
pub live is_bare = @board.letters.all(letter => letter is none)
pub live is_muted = @progress.value.is_muted

fn attempt_at(number: Int) -> Attempt { @progress.value.attempts.get(number) else Attempt {} }

fn saved_board(opened: Level) -> Board {
  Board.restored(opened.puzzle, attempt_at(opened.number).letters)
}

fn saved_hints(opened: Level) -> Board {
  Board.restored(opened.puzzle, attempt_at(opened.number).hints)
}

pub fn was_solved(number: Int) -> Bool { attempt_at(number).was_solved }

// The first puzzle past the end of the trail that hasn't been solved.
pub fn next_wild() -> Number {
  var number = trail.clearings.size + 1
  while was_solved(number) { number += 1 }
  Number.of(number) else 1
}

pub fn open(number: Number) {
  if number != @level.number {
    @level = levels.level(number)
    @board = saved_board(@level)
    @hinted = saved_hints(@level)
    @history.clear()
  }

  @progress.change(it => it.last_opened = number)
}

// Takes in what another tab has done to this puzzle. Undo would erase that, so it starts over.
fn catch_up() {
  @progress.read_again()
  (latest_board, latest_hints) = (saved_board(@level), saved_hints(@level))
  if latest_board == @board and latest_hints == @hinted { return }
  @board = latest_board
  @hinted = latest_hints
  @history.clear()
}

fn save() {
  number = @level.number
  latest = Attempt { letters: @board.saved(), hints: @hinted.saved(), was_solved: @is_solved }
  @progress.change(it => {
    solved_before = it.attempts.get(number)?.was_solved else false
    it.attempts[number] = Attempt { ..latest, was_solved: latest.was_solved or solved_before }
    it.last_opened = number
  })
}

fn change(make_change: fn(edit Board)) {
  catch_up()
  @history.change(edit @board, make_change)
  save()
}

pub fn place(tile: Letter, bar: Int) { change(it => it.place(tile, bar)) }

pub fn take_off(bar: Int) { change(it => it.take_off(bar)) }

// The owl's marks stay until the puzzle is done, and then it can be played afresh.
pub fn clear() {
  catch_up()
  if @is_solved { @hinted = Board(@puzzle) }
  @history.change(edit @board, it => it = Board(it.puzzle))
  save()
}

// Marks the next hint on its bar, and leaves the caller to move the tile.
pub fn draw_hint() -> Hint? {
  catch_up()
  hint = try hints.give(@board, edit @hinted)
  save()
  hint
}

pub fn take_back() {
  catch_up()
  if @history.undo(edit @board) { save() }
}

pub fn set_muted(is_silent: Bool) { @progress.change(it => it.is_muted = is_silent) }

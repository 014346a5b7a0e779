// The puzzle that's being played, every change that the player can make to it, and what's saved.
import json { Json }
import storage
import extra/undo
import ./rules/board { Board }
import ./rules/levels { Level, Number }
import ./rules/words { Letter }

// `was_solved` stays true if the tiles are moved again afterward.
data Attempt { letters: Text = "", was_solved: Bool = false }
Attempt is Json

data Progress { last_opened: Int = 1, attempts: Map<Int, Attempt> = Map(), is_muted: Bool = false }
Progress is Json

live progress = storage.slot("forest-xylophone", Progress {})

// Each tab keeps its own puzzle open, so these don't follow what another tab saves.
pub var level = levels.level(Number.of(@progress.value.last_opened) else 1)
pub var board = saved_board(@level)
var history = undo.History<Board>.new()

pub live puzzle = @board.puzzle
pub live staircase = @puzzle.staircase
pub live readings = @board.readings()
pub live is_solved = @board.is_solved()
pub live can_undo = @history.can_undo()
pub live is_bare = @board.letters.all(letter => letter is none)
pub live is_muted = @progress.value.is_muted

fn attempt_at(number: Int) -> Attempt { @progress.value.attempts.get(number) else Attempt {} }

fn saved_board(opened: Level) -> Board {
  Board.restored(opened.puzzle, attempt_at(opened.number).letters)
}

pub fn was_solved(number: Int) -> Bool { attempt_at(number).was_solved }

pub fn open(number: Number) {
  @level = levels.level(number)
  @board = saved_board(@level)
  @history.clear()
  @progress.change(it => it.last_opened = number)
}

fn save() {
  (number, letters, is_solved_now) = (@level.number, @board.saved(), @is_solved)
  @progress.change(it => {
    edit attempt = it.attempts.get_or_insert(number, Attempt {})
    attempt.letters = copy letters
    if is_solved_now { attempt.was_solved = true }
    it.last_opened = number
  })
}

fn change(make_change: fn(edit Board)) {
  @history.change(edit @board, make_change)
  save()
}

pub fn place(tile: Letter, bar: Int) { change(it => it.place(tile, bar)) }

pub fn take_off(bar: Int) { change(it => it.take_off(bar)) }

pub fn clear() { change(it => it = Board(it.puzzle)) }

pub fn take_back() {
  if @history.undo(edit @board) { save() }
}

pub fn toggle_mute() { @progress.change(it => it.is_muted = not it.is_muted) }

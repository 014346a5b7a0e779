// The puzzle that's being played, and every change that the player can make to it.
import extra/undo
import ./rules/attempt { Attempt }
import ./rules/board { Board }
import ./rules/hints { Hint }
import ./rules/levels { Level }
import ./rules/vocabulary { Vocabulary }
import ./rules/words { Letter }
import ./saves
import ./striking

// Each tab keeps its own puzzle open, and tabs that have the same one share its tiles and hints.
pub var level = saves.last_opened()
pub var board = saves.board_of(@level)
pub var hinted = saves.hints_of(@level)
var history = undo.History<Board>.new()

// The tiles and the owl's marks always belong to the puzzle that's open.
tested claim @board.puzzle == @level.puzzle and @hinted.puzzle == @level.puzzle

pub live puzzle = @board.puzzle
pub live staircase = @puzzle.staircase
pub live vocabulary = Vocabulary(@level.puzzle, striking.struck)
pub live readings = @board.readings(@vocabulary.words)
pub live is_solved = @board.is_solved(@vocabulary.words)
pub live can_undo = @history.can_undo()
pub live is_full = @board.rack().is_empty()
pub live is_bare = @board.letters.all(letter => letter is none)

pub fn open(chosen: Level) {
  if chosen.id != @level.id {
    @level = chosen
    @board = saves.board_of(@level)
    @hinted = saves.hints_of(@level)
    @history.clear()
  }

  saves.record(@level.id, :opened)
}

// Takes in what another tab has done to this puzzle. Undo would erase that, so it starts over.
pub fn catch_up() {
  saves.read_again()
  striking.read_again()
  (latest_board, latest_hints) = (saves.board_of(@level), saves.hints_of(@level))
  if latest_board == @board and latest_hints == @hinted { return }
  @board = latest_board
  @hinted = latest_hints
  @history.clear()
}

fn save_move() {
  latest = Attempt { letters: @board.saved(), hints: @hinted.saved(), was_solved: @is_solved }
  saves.record(@level.id, :played(latest))
}

fn change(make_change: fn(edit Board)) {
  catch_up()
  @history.change(edit @board, make_change)
  save_move()
}

pub fn place(tile: Letter, bar: Int) { change(it => it.place(tile, bar)) }

pub fn take_off(bar: Int) { change(it => it.take_off(bar)) }

// The owl's marks stay until the puzzle is done, and then it can be played afresh.
pub fn clear() {
  catch_up()
  if @is_solved { @hinted = Board(@puzzle) }
  @history.change(edit @board, it => it = Board(it.puzzle))
  save_move()
}

// Marks the next hint on its bar, and leaves the caller to move the tile.
pub fn draw_hint() -> Hint? {
  catch_up()
  hint = try hints.give(@board, edit @hinted, @vocabulary)
  save_move()
  hint
}

pub fn take_back() {
  catch_up()
  if @history.undo(edit @board) { save_move() }
}

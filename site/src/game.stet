// The puzzle that's being played, and every change that the player can make to it.
import extra/undo
import ./rules/board { Board }
import ./rules/puzzle { Puzzle }
import ./rules/trail
import ./rules/words { Letter }

pub var board = Board(Puzzle.drawn(trail.clearings[0].drawing) else panic("it's a puzzle"))
var history = undo.History<Board>.new()

pub live puzzle = @board.puzzle
pub live staircase = @puzzle.staircase
pub live readings = @board.readings()
pub live is_solved = @board.is_solved()
pub live can_undo = @history.can_undo()
pub live is_bare = @board.letters.all(letter => letter is none)

pub fn place(tile: Letter, bar: Int) { @history.change(edit @board, it => it.place(tile, bar)) }

pub fn take_off(bar: Int) { @history.change(edit @board, it => it.take_off(bar)) }

pub fn clear() { @history.change(edit @board, it => it = Board(it.puzzle)) }

pub fn take_back() { @history.undo(edit @board) }

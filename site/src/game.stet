// The puzzle that's being played, and every change that the player can make to it.
import ./rules/board { Board }
import ./rules/puzzle { Puzzle }
import ./rules/trail

pub var board = Board(Puzzle.drawn(trail.clearings[0].drawing) else panic("it's a puzzle"))

pub live puzzle = @board.puzzle
pub live staircase = @puzzle.staircase
pub live readings = @board.readings()

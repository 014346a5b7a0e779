// Reads a staircase from a drawing such as this one, in which `*` is the hopper, the slashes and
// uprights are tracks, and anything else is a bar. Bars are numbered in reading order.
//
//       *
//      / \
//     f   l
//      \ /
//       o
import ./staircase { Exit, Staircase, Stop }
import ./words { Letter }

// `marks` has the character that each bar was drawn with.
pub data Drawing { staircase: Staircase, marks: List<Letter> }

data Cell { line: Int, column: Int }

const track_marks: [(Letter, Int)] = [('/', -1), ('|', 0), ('\\', 1)]

pub fn read(text: Str) -> Drawing? {
  lines = text.lines()
  cells = stop_cells(lines)
  [top, ..] = cells else return none
  if mark_at(lines, top) != '*' { return none }

  bar_cells = cells[1..]
  var stops = List<Stop>()
  for cell in cells {
    exit = try exit_from(cell, lines, bar_cells)
    stops.push(Stop { column: cell.column, row: cell.line / 2, exit })
  }

  staircase = try Staircase.of(stops[0], stops[1..])
  Drawing { staircase, marks: bar_cells.map(cell => mark_at(lines, cell)) }
}

fn mark_at(lines: [Str], cell: Cell) -> Letter {
  line = lines.get(cell.line) else return ' '
  line.bytes.get(cell.column) else ' '
}

fn stop_cells(lines: [Str]) -> List<Cell> {
  var cells = List<Cell>()
  for line, text in lines {
    for column, mark in text.bytes {
      if mark is not (' ' | '/' | '|' | '\\') { cells.push(Cell { line, column }) }
    }
  }

  cells
}

// Returns none if a track ends in the air, or more than two leave the cell.
fn exit_from(start: Cell, lines: [Str], bar_cells: [Cell]) -> Exit? {
  var targets = List<Int>()
  for (mark, slope) in track_marks {
    var cell = Cell { line: start.line + 1, column: start.column + slope }
    if mark_at(lines, cell) != mark { continue }
    while mark_at(lines, cell) == mark {
      cell = Cell { line: cell.line + 1, column: cell.column + slope }
    }

    targets.push(try bar_cells.find(cell))
  }

  Exit.to(targets)
}

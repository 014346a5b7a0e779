// Where the player has put a puzzle's tiles. Any tile that isn't on a bar is in the rack.
import ./puzzle { Puzzle }
import ./staircase { Route }
import ./words { Letter, Verdict }

pub type Board { pub readonly puzzle: Puzzle, pub readonly letters: List<Letter?> }
  // Each bar has one place for a letter, which every route over that bar reads.
  claim @letters.size == @puzzle.staircase.bars.size
  // Only the puzzle's own tiles are on the bars, and none is on two.
  claim every letter in @letters {
    if letter is some(tile) { @puzzle.tiles.has(tile) }
  }
  claim every bar, letter in @letters {
    every other in 0..bar { letter is none or @letters[other] != letter }
  }

pub fn Board.new(take puzzle: Puzzle) -> Board {
  claim identical(result.puzzle, puzzle) and every letter in result.letters { letter is none }

  letters: List<Letter?> = List.filled(puzzle.staircase.bars.size, none)
  Board { puzzle, letters }
}

pub fn Board.bar_of(self, tile: Letter) -> Int? { @letters.find(some(tile)) }

pub fn Board.rack(self) -> List<Letter> {
  claim every tile: Letter {
    result.has(tile) == (@puzzle.tiles.has(tile) and not @letters.has(some(tile)))
  }

  @puzzle.tiles.filter(tile => @bar_of(tile) is none)
}

// Puts a tile on a bar. Whatever was there goes to where the tile came from, which may be the rack.
pub fn Board.place(edit self, tile: Letter, bar: Int) {
  require 0 <= bar < @letters.size and @puzzle.tiles.has(tile)
  claim @letters[bar] == tile and identical(@puzzle, old @puzzle)
  claim every other, before in old @letters {
    if other != bar {
      @letters[other] == if before == tile { (old @letters)[bar] } else { before }
    }
  }

  if @bar_of(tile) is some(from) { @letters[from] = @letters[bar] }
  @letters[bar] = tile
}

pub fn Board.take_off(edit self, bar: Int) {
  require 0 <= bar < @letters.size
  claim identical(@puzzle, old @puzzle)
  claim every other, letter in @letters {
    letter == if other == bar { none } else { (old @letters)[other] }
  }

  @letters[bar] = none
}

pub fn Board.spelling(self, route: [Int]) -> List<Letter?> {
  require every bar in route { 0 <= bar < @letters.size }
  claim result.size == route.size and every at, bar in route { result[at] == @letters[bar] }

  route.map(bar => @letters[bar])
}

// A route, as it reads with the tiles where they are now.
pub data Reading { route: Route, spelling: List<Letter?>, verdict: Verdict }

// `letters` has what's on each of the staircase's bars, and `list` has the words that count.
pub fn Reading.of(route: Route, letters: [Letter?], list: [Text]) -> Reading {
  spelling = route.map(bar => letters[bar])
  Reading { route, spelling, verdict: words.judge(spelling, list) }
}

pub fn Board.readings(self, list: [Text]) -> List<Reading> {
  claim result.size == @puzzle.routes.size
  claim every turn, reading in result {
    reading.route == @puzzle.routes[turn]
      and reading.spelling == @spelling(reading.route)
      and reading.verdict == words.judge(reading.spelling, list)
  }

  @puzzle.routes.map(route => Reading.of(route, @letters, list))
}

// Any lettering that makes every route a word will do, and not just the puzzle's own answer.
pub fn Board.is_solved(self, list: [Text]) -> Bool {
  claim result == every route in @puzzle.routes {
    any word in list { words.spells(@spelling(route), word) }
  }

  @puzzle.routes.all(route => words.judge(@spelling(route), list) == :word)
}

// Laying out the puzzle's answer wins the game.
pub proof fn the_answer_solves(board: Board) {
  require board.letters == board.puzzle.answer.map(letter => some(letter))
  claim board.is_solved(words.listed)
}

// Whether the text has the bars in order, with a dot for a bare one, as in "f.o.".
spec fn writes(text: [u8], letters: [Letter?]) -> Bool {
  text.size == letters.size and every bar, letter in letters { text[bar] == (letter else '.') }
}

pub fn Board.saved(self) -> Text {
  claim writes(result, @letters)

  as_text(@letters)
}

pub fn as_text(letters: [Letter?]) -> Text { letters.map(letter => letter else '.').utf8_lossy() }

// A bar gets the letter that the text has for it, if that's a tile which no later bar asks for.
spec fn kept_at(bar: Int, saved: [u8], puzzle: Puzzle) -> Letter? {
  tile = try saved.get(bar)
  is_last = every later in bar + 1..min(saved.size, puzzle.answer.size) { saved[later] != tile }
  if puzzle.tiles.has(tile) and is_last { tile } else { none }
}

// Saved text may have been edited, or be for another puzzle, so this skips whatever doesn't fit.
pub fn Board.restored(take puzzle: Puzzle, saved: Str) -> Board {
  claim identical(result.puzzle, puzzle)

  claim every bar, letter in result.letters { letter == kept_at(bar, saved, puzzle) }

  var board = Board(puzzle)
  for bar, tile in saved.bytes {
    invariant every at, letter in board.letters {
      letter == kept_at(at, saved.bytes[..bar], board.puzzle)
    }

    if bar < board.letters.size and board.puzzle.tiles.has(tile) { board.place(tile, bar) }
  }

  board
}

// A saved board is restored just as it was.
pub proof fn survives_saving(board: Board) {
  claim Board.restored(board.puzzle, board.saved()) == board
}

// A puzzle is a staircase and a handful of tiles that are known to complete it.
import ./drawing
import ./staircase { Route, Staircase }
import ./words { Letter }

pub type Puzzle {
  pub readonly staircase: Staircase,
  pub readonly routes: List<Route>,
  pub readonly tiles: List<Letter>,
  pub readonly answer: List<Letter>,
}
  claim @routes == @staircase.routes()
  claim are_routes_over(@routes, @answer.size)
  // The answer has a letter for each bar, uses just the puzzle's tiles, and completes every route.
  claim @answer.size == @staircase.bars.size and is_permutation(@answer, @tiles)
  claim completes(@answer, @routes)
  // Each tile has a note of its own, so with no two tiles alike, no two routes can sound alike.
  claim are_distinct(@answer)
  // So any tile can be typed, and is saved as one byte that can't be taken for a bare bar's dot.
  claim are_small_letters(@answer)

pub spec fn are_routes_over(routes: [Route], bar_count: Int) -> Bool {
  every route in routes {
    route.size > 0 and every bar in route { 0 <= bar < bar_count }
  }
}

pub spec fn are_distinct(letters: [Letter]) -> Bool {
  every later in 0..letters.size {
    every earlier in 0..later { letters[earlier] != letters[later] }
  }
}

pub spec fn are_small_letters(letters: [Letter]) -> Bool {
  every letter in letters { 'a' <= letter <= 'z' }
}

// Whether every route reads as a listed word, with these letters on the bars.
pub spec fn completes(letters: [Letter], routes: [Route]) -> Bool {
  require are_routes_over(routes, letters.size)

  every route in routes {
    any word in words.listed { words.spells(route.map(bar => some(letters[bar])), word) }
  }
}

// Whether these letters, one for each bar and no two alike, make every route a listed word.
pub spec fn solves(letters: [Letter], staircase: Staircase) -> Bool {
  letters.size == staircase.bars.size
    and are_distinct(letters)
    and are_small_letters(letters)
    and completes(letters, staircase.routes())
}

// Returns none unless `answer`, which has a letter for each bar, solves the staircase.
pub fn Puzzle.of(take staircase: Staircase, take answer: List<Letter>) -> Puzzle? {
  claim (result is not none) == solves(answer, staircase)
  claim if result is some(puzzle) { puzzle.staircase == staircase and puzzle.answer == answer }

  if answer.size != staircase.bars.size { return none }
  for at, letter in answer {
    if letter is not 'a'..='z' or answer[..at].has(letter) { return none }
  }

  routes = staircase.routes()
  for route in routes {
    if words.judge(route.map(bar => some(answer[bar])), words.listed) != :word { return none }
  }

  Puzzle { staircase, routes, tiles: answer.sorted(), answer }
}

// Reads a drawing whose bars are marked with their answer.
pub fn Puzzle.drawn(text: Str) -> Puzzle? {
  drawn = try drawing.read(text)
  Puzzle.of(drawn.staircase, drawn.marks)
}

// What each route spells, with these letters on the bars.
pub fn Puzzle.words_of(self, letters: [Letter]) -> List<Text> {
  require letters.size == @answer.size
  claim result.size == @routes.size
  claim if are_small_letters(letters) {
    every turn, route in @routes {
      words.spells(route.map(bar => some(letters[bar])), result[turn])
    }
  }

  @routes.map(route => route.map(bar => letters[bar]).utf8_lossy())
}

// A tile's place in the rack, which also gives it its note and its color.
pub fn Puzzle.rank(self, tile: Letter) -> Int {
  @tiles.find(tile) else panic("that isn't one of the puzzle's tiles")
}

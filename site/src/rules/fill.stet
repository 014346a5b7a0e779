// Letters the bare bars of a maker's staircase.
//
// The search in search.stet works down from the top, so it would try every lettering of the upper
// rows against an awkward letter in the last. This one keeps the words that each route could still
// be, and goes first to the bar whose routes have the fewest.
import ./puzzle { are_distinct, are_routes_over, are_small_letters }
import ./staircase { Route, Staircase }
import ./wildwood
import ./words { Letter }

part proofs/fill

// Whether the answer has each of these letters just where it is.
pub spec fn keeps(answer: [Letter], letters: [Letter?]) -> Bool {
  answer.size == letters.size
    and every bar, letter in letters { letter is none or letter == answer[bar] }
}

// Whether the answer keeps the given letters, and makes every route a listed word.
pub spec fn fills(answer: [Letter], given: [Letter?], staircase: Staircase) -> Bool {
  keeps(answer, given) and puzzle.solves(answer, staircase)
}

// Whether each route is one of these words, unless the maker had lettered all of it.
spec fn adds_only(answer: [Letter], given: [Letter?], routes: [Route], list: [Text]) -> Bool {
  require are_routes_over(routes, answer.size) and given.size == answer.size

  every route in routes {
    (every bar in route { given[bar] is not none }) or is_among(answer, route, list)
  }
}

spec fn is_among(answer: [Letter], route: [Int], list: [Text]) -> Bool {
  any word in list { reads(answer, route, word) }
}

spec fn reads(answer: [Letter], route: [Int], word: Str) -> Bool {
  word.size == route.size and every at, bar in route { answer[bar] == word[at] }
}

pub fn fill(staircase: Staircase, given: [Letter?]) -> List<Letter>? {
  require given.size == staircase.bars.size
  claim if result is some(answer) { fills(answer, given, staircase) }

  // It only gives up if there's no way.
  claim if result is none {
    every answer: List<Letter> { not fills(answer, given, staircase) }
  }

  // It adds only familiar words, if that can be done.
  claim every other: List<Letter> {
    if fills(other, given, staircase)
        and adds_only(other, given, staircase.routes(), wildwood.familiar) {
      result is some(answer) and adds_only(answer, given, staircase.routes(), wildwood.familiar)
    }
  }

  fill_from(wildwood.familiar, staircase, given) else fill_from(words.listed, staircase, given)
}

fn fill_from(list: [Text], staircase: Staircase, given: [Letter?]) -> List<Letter>? {
  proved require given.size == staircase.bars.size
  claim if result is some(answer) {
    fills(answer, given, staircase) and adds_only(answer, given, staircase.routes(), list)
  }

  claim if result is none {
    every answer: List<Letter> {
      not (fills(answer, given, staircase) and adds_only(answer, given, staircase.routes(), list))
    }
  }

  options = staircase.routes().map(route => Options.of(route, given, list))
  bare: List<Letter?> = List.filled(given.size, none)
  prove every answer: List<Letter> {
    is_way(answer, bare, options, given)
      == (fills(answer, given, staircase) and adds_only(answer, given, staircase.routes(), list))
  } by {
    starts_with_every_way(answer, bare, options, given, staircase, list)
  }

  extend(bare, options, given)
}

// The words that a route could still be.
type Options { route: Route, words: List<Text> }
  claim every word in @words { word.size == @route.size }

fn Options.of(route: Route, given: [Letter?], list: [Text]) -> Options {
  proved require every bar in route { 0 <= bar < given.size }
  claim is_fresh(result, route, given, list)

  is_makers = route.all(bar => given[bar] is not none)
  welcome = Set.of(list)
  fitting =
    words.listed.filter(word => word.size == route.size and (is_makers or welcome.has(word)))
  Options { route, words: fitting }
}

// No letter is on two bars, so the word has this one just where its route crosses this bar.
fn allows(word: Str, route: [Int], bar: Int, letter: Letter) -> Bool {
  proved require word.size == route.size
  claim result == every at, crossed in route { (word[at] == letter) == (crossed == bar) }

  for at, crossed in route {
    if (word[at] == letter) != (crossed == bar) { return false }
  }

  true
}

fn Options.has_room_for(self, bar: Int, letter: Letter) -> Bool {
  claim result == any word in @words { allows(word, @route, bar, letter) }

  @words.any(word => allows(word, @route, bar, letter))
}

fn Options.after(self, bar: Int, letter: Letter) -> Options {
  claim is_narrowed(result, self, bar, letter)

  Options { route: @route, words: @words.filter(word => allows(word, @route, bar, letter)) }
}

fn extend(so_far: [Letter?], options: [Options], given: [Letter?]) -> List<Letter>? {
  proved require is_on_track(so_far, options, given)
  claim if result is some(answer) { is_way(answer, so_far, options, given) }
  claim if result is none {
    every answer: List<Letter> { not is_way(answer, so_far, options, given) }
  }

  if options.any(it => it.words.is_empty()) { return none }
  bar = next_bar(so_far, options, given)
    else return so_far.map(letter => letter else panic("no bar is bare"))

  // The shortest list is the likeliest to rule a letter out.
  tightest = options.sorted_by(it => it.words.size)
  for letter in u8('a')..u8('z') + 1 {
    invariant every answer: List<Letter> {
      if is_way(answer, so_far, options, given) { answer[bar] >= letter }
    }

    if so_far.has(some(letter)) or (given[bar] is not none and given[bar] != letter) { continue }
    if tightest.find_where(it => not it.has_room_for(bar, letter)) is some(at) {
      prove every answer: List<Letter> {
        if is_way(answer, so_far, options, given) { answer[bar] != letter }
      } by {
        if is_way(answer, so_far, options, given) {
          leaves_room_for_a_way(answer, tightest[at], bar)
        }
      }

      continue
    }

    var next: List<Letter?> = copy so_far
    next[bar] = letter
    narrowed = options.map(it => it.after(bar, letter))
    prove every answer: List<Letter> {
      is_way(answer, next, narrowed, given)
        == (is_way(answer, so_far, options, given) and answer[bar] == letter)
    } by {
      narrowing_keeps_the_ways(answer, so_far, next, options, narrowed, given, bar, letter)
    }

    if extend(next, narrowed, given) is some(answer) { return answer }
  }

  none
}

// Any bare bar would give the right answer, and this choice only makes it quick.
fn next_bar(so_far: [Letter?], options: [Options], given: [Letter?]) -> Int? {
  claim if result is some(bar) { so_far[bar] is none } else { not so_far.has(none) }

  List
    .filled_by(so_far.size, bar => bar)
    .filter(bar => so_far[bar] is none)
    .max_by(bar => (given[bar] is not none, pressure_on(bar, options)))
}

fn pressure_on(bar: Int, options: [Options]) -> Int {
  options.sum(it => if it.route.has(bar) { 1_000_000 / (it.words.size + 1) } else { 0 })
}

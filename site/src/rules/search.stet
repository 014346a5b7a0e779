// Finds ways to letter a staircase from the top down, for hints, spared words and the wildwood.
import ./puzzle { are_distinct, are_routes_over }
import ./staircase { Route, Staircase, runs_downhill }
import ./words { Letter }

part proofs/search

// Whether these letters, one for each bar and all from the alphabet with no two alike, make every
// route one of the list's words.
pub spec fn is_lettering(
  letters: [Letter],
  staircase: Staircase,
  alphabet: [Letter],
  list: [Text],
) -> Bool {
  letters.size == staircase.bars.size
    and are_distinct(letters)
    and is_within(letters, alphabet)
    and every route in staircase.routes() { reads_as_word(letters, route, list) }
}

spec fn reads_as_word(letters: [Letter], route: [Int], list: [Text]) -> Bool {
  require every bar in route { 0 <= bar < letters.size }

  any word in list { words.spells(route.map(bar => some(letters[bar])), word) }
}

spec fn is_within(letters: [Letter], alphabet: [Letter]) -> Bool {
  every letter in letters { alphabet.has(letter) }
}

// For a word's length and its first few letters, the letters that can come next.
type Start = (Int, List<Letter>)
type Continuations = Map<Start, Set<Letter>>

fn continuations_of(list: [Text], alphabet: [Letter]) -> Continuations {
  claim describes(result, list, alphabet)

  var continuations: Continuations = Map()
  for word in list {
    if word.bytes.all(letter => alphabet.has(letter)) { add_word(edit continuations, word.bytes) }
  }

  continuations
}

fn add_word(edit continuations: Continuations, word: [Letter]) {
  claim every start: Start {
    every letter: Letter {
      allows(continuations, start, letter)
        == (allows(old continuations, start, letter) or goes_on(word, start, letter))
    }
  }

  for at, next in word {
    invariant every start: Start {
      every letter: Letter {
        allows(continuations, start, letter)
          == (allows(old continuations, start, letter)
            or (start.1.size < at and goes_on(word, start, letter)))
      }
    }

    continuations.get_or_insert((word.size, copy word[..at]), Set<Letter>()).add(next)
  }
}

type Search {
  routes: List<Route>,
  bar_count: Int,
  alphabet: List<Letter>,
  continuations: Continuations,
  limit: Int,
}
  claim are_routes_over(@routes, @bar_count) and every route in @routes { runs_downhill(route) }

// Returns up to `limit` letterings that make every route one of the list's words, and use no letter
// of the alphabet twice. Letters are tried in the alphabet's order.
pub fn letterings(
  staircase: Staircase,
  alphabet: [Letter],
  list: [Text],
  limit: Int = Int.max_value(),
) -> List<List<Letter>> {
  claim every letters in result { is_lettering(letters, staircase, alphabet, list) }

  // It misses none, unless it stops at the limit.
  claim result.size >= limit or every letters: List<Letter> {
    if is_lettering(letters, staircase, alphabet, list) { result.has(letters) }
  }

  search = Search {
    routes: staircase.routes(),
    bar_count: staircase.bars.size,
    alphabet,
    continuations: continuations_of(list, alphabet),
    limit,
  }

  var found = List<List<Letter>>()
  search.extend([], edit found)
  prove every letters: List<Letter> {
    if letters.size == search.bar_count {
      search.fits(letters) == is_lettering(letters, staircase, alphabet, list)
    }
  } by {
    fits_exactly_the_words(search, list, letters)
  }

  found
}

fn Search.extend(self, so_far: [Letter], edit found: List<List<Letter>>) {
  proved require so_far.size <= @bar_count and @fits(so_far)
  proved require every letters in found { letters.size == @bar_count and @fits(letters) }
  claim (old found).is_prefix_of(found)
  claim every letters in found { letters.size == @bar_count and @fits(letters) }
  claim found.size >= @limit or every letters: List<Letter> {
    if letters.size == @bar_count and @fits(letters) and so_far.is_prefix_of(letters) {
      found.has(letters)
    }
  }

  if so_far.size == @bar_count {
    found.push(so_far)
    return
  }

  choices = @choices_after(so_far)
  for done, letter in choices {
    invariant found.size >= @limit or every letters: List<Letter> {
      if letters.size == @bar_count
          and @fits(letters)
          and so_far.is_prefix_of(letters)
          and choices[..done].has(letters[so_far.size]) {
        found.has(letters)
      }
    }

    if found.size < @limit { @extend(so_far + [letter], edit found) }
  }
}

// Bars are lettered from the top, so every route over the next bar is lettered as far as that bar.
fn Search.choices_after(self, so_far: [Letter]) -> List<Letter> {
  claim every letter: Letter { result.has(letter) == @can_follow(so_far, letter) }

  var choices = @alphabet.filter(letter => not so_far.has(letter))
  for done, route in @routes {
    invariant every letter: Letter {
      choices.has(letter)
        == (@alphabet.has(letter)
          and not so_far.has(letter)
          and every other in @routes[..done] { @suits(other, so_far, letter) })
    }

    at = route.find(so_far.size) else continue
    opening = route[..at].map(bar => so_far[bar])
    prove every letter: Letter {
      @suits(route, so_far, letter) == allows(@continuations, (route.size, opening), letter)
    }

    allowed = @continuations.get((route.size, opening)) else return []
    choices.retain(letter => allowed.has(letter))
  }

  choices
}

// The order of the alphabet has no say in whether a lettering is found.
pub proof fn any_order_will_do(
  staircase: Staircase,
  alphabet: [Letter],
  shuffled: [Letter],
  list: [Text],
) {
  require is_permutation(shuffled, alphabet)

  spec found = letterings(staircase, alphabet, list, limit: 1)
  claim if found.size > 0 { letterings(staircase, shuffled, list, limit: 1).size > 0 }

  prove if found.size > 0 { is_lettering(found[0], staircase, shuffled, list) }
}

// Finds ways to letter a staircase. Nothing here is trusted: `Puzzle.of` checks whatever it finds.
import ./staircase { Route, Staircase }
import ./words { Letter }

// For a word's length and its first few letters, the letters that can come next.
type Continuations = Map<(Int, List<Letter>), Set<Letter>>

fn continuations_of(list: [Text], alphabet: [Letter]) -> Continuations {
  var continuations: Continuations = Map()
  for word in list {
    if not word.bytes.all(letter => alphabet.has(letter)) { continue }
    for at, letter in word.bytes {
      continuations.get_or_insert((word.size, word.bytes[..at]), Set<Letter>()).add(letter)
    }
  }

  continuations
}

type Search {
  routes: List<Route>,
  bar_count: Int,
  alphabet: List<Letter>,
  continuations: Continuations,
  limit: Int,
}

// Returns up to `limit` letterings that make every route one of the list's words, and use no letter
// of the alphabet twice. Letters are tried in the alphabet's order.
pub fn letterings(
  staircase: Staircase,
  alphabet: [Letter],
  list: [Text],
  limit: Int = 1000,
) -> List<List<Letter>> {
  search = Search {
    routes: staircase.routes(),
    bar_count: staircase.bars.size,
    alphabet,
    continuations: continuations_of(list, alphabet),
    limit,
  }

  var found = List<List<Letter>>()
  search.extend([], edit found)
  found
}

fn Search.extend(self, so_far: [Letter], edit found: List<List<Letter>>) {
  if so_far.size == @bar_count {
    found.push(so_far)
    return
  }

  for letter in @choices_after(so_far) {
    if found.size < @limit { @extend(so_far + [letter], edit found) }
  }
}

// Bars are lettered from the top, so every route over the next bar is lettered as far as that bar.
fn Search.choices_after(self, so_far: [Letter]) -> List<Letter> {
  var choices = @alphabet.filter(letter => not so_far.has(letter))
  for route in @routes {
    at = route.find(so_far.size) else continue
    opening = route[..at].map(bar => so_far[bar])
    allowed = @continuations.get((route.size, opening)) else return []
    choices.retain(letter => allowed.has(letter))
  }

  choices
}

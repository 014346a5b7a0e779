// Why the search, which only looks a letter ahead, finds just the letterings that spell words.
part of search

spec fn allows(continuations: Continuations, start: Start, letter: Letter) -> Bool {
  continuations.get(start) is some(allowed) and allowed.has(letter)
}

// Whether the word has that length and opening, and then this letter.
spec fn goes_on(word: [u8], start: Start, letter: Letter) -> Bool {
  (size, opening) = start
  word.size == size
    and opening.size < size
    and word[..opening.size] == opening
    and word[opening.size] == letter
}

// Whether these are just the continuations of the list's words that keep to the alphabet.
spec fn describes(continuations: Continuations, list: [Text], alphabet: [Letter]) -> Bool {
  every start: Start {
    every letter: Letter {
      allows(continuations, start, letter) == any word in list {
        is_within(word.bytes, alphabet) and goes_on(word.bytes, start, letter)
      }
    }
  }
}

// Whether every route over this bar can go on with the letter, after the letters above it.
spec fn Search.can_follow(self, so_far: [Letter], letter: Letter) -> Bool {
  @alphabet.has(letter)
    and not so_far.has(letter)
    and every route in @routes { @suits(route, so_far, letter) }
}

spec fn Search.suits(self, route: [Int], so_far: [Letter], letter: Letter) -> Bool {
  require runs_downhill(route) and every bar in route { bar >= 0 }

  at = route.find(so_far.size) else return true
  allows(@continuations, (route.size, route[..at].map(bar => so_far[bar])), letter)
}

// Whether the search would have chosen each of these letters, after those before it.
spec fn Search.fits(self, letters: [Letter]) -> Bool {
  every bar, letter in letters { @can_follow(letters[..bar], letter) }
}

proof fn fits_exactly_the_words(search: Search, list: [Text], letters: [Letter]) {
  require describes(search.continuations, list, search.alphabet)
    and letters.size == search.bar_count
  claim search.fits(letters)
    == (are_distinct(letters)
      and is_within(letters, search.alphabet)
      and every route in search.routes { reads_as_word(letters, route, list) })

  if search.fits(letters) {
    prove every route in search.routes { reads_as_word(letters, route, list) } by {
      last_letter_ends_a_word(search, list, letters, route)
    }
  }
}

// Only a word of the route's length, with all of its other letters, can have allowed its last one.
proof fn last_letter_ends_a_word(search: Search, list: [Text], letters: [Letter], route: Route) {
  require describes(search.continuations, list, search.alphabet)
    and letters.size == search.bar_count
  require search.routes.has(route) and search.fits(letters)
  claim reads_as_word(letters, route, list)

  spec at = route.size - 1
  spec last = route[at]
  prove search.can_follow(letters[..last], letters[last])
}

// Why Fill's search, which throws words out as it goes, never throws out one that's needed.
part of fill

// Whether the letters so far are fit to keep, and every word that's left agrees with them.
spec fn is_on_track(so_far: [Letter?], options: [Options], given: [Letter?]) -> Bool {
  so_far.size == given.size
    and (every bar, letter in so_far {
      if letter is some(tile) {
        'a' <= tile <= 'z'
          and (given[bar] is none or given[bar] == tile)
          and every other in 0..bar { so_far[other] != tile }
      }
    })
    and every it in options {
      (every bar in it.route { 0 <= bar < so_far.size }) and every word in it.words {
        every at, bar in it.route { so_far[bar] is none or so_far[bar] == word[at] }
      }
    }
}

// Whether the search could end with this answer, from where it is now.
spec fn is_way(answer: [Letter], so_far: [Letter?], options: [Options], given: [Letter?]) -> Bool {
  keeps(answer, so_far)
    and keeps(answer, given)
    and are_distinct(answer)
    and are_small_letters(answer)
    and every it in options { is_among(answer, it.route, it.words) }
}

spec fn is_narrowed(after: Options, before: Options, bar: Int, letter: Letter) -> Bool {
  after.route == before.route
    and (every word in after.words {
      before.words.has(word) and allows(word, before.route, bar, letter)
    })
    and every word in before.words {
      if allows(word, before.route, bar, letter) { after.words.has(word) }
    }
}

// An answer has no letter twice, so its own words outlast the placing of any of its letters.
proof fn narrowing_keeps_the_ways(
  answer: [Letter],
  so_far: [Letter?],
  next: [Letter?],
  options: [Options],
  narrowed: [Options],
  given: [Letter?],
  bar: Int,
  letter: Letter,
) {
  require is_on_track(so_far, options, given) and 0 <= bar < so_far.size and so_far[bar] is none
  require next == so_far.with_item_at(bar, some(letter)) and narrowed.size == options.size
  require every at, it in options { is_narrowed(narrowed[at], it, bar, letter) }
  claim is_way(answer, next, narrowed, given)
    == (is_way(answer, so_far, options, given) and answer[bar] == letter)
}

// Before any letter is placed, the search could end with any answer that's wanted, and no other.
proof fn starts_with_every_way(
  answer: [Letter],
  bare: [Letter?],
  options: [Options],
  given: [Letter?],
  staircase: Staircase,
  list: [Text],
) {
  spec routes = staircase.routes()

  require given.size == staircase.bars.size
    and bare.size == given.size
    and every letter in bare { letter is none }
  require options.size == routes.size
  require every at, route in routes { is_fresh(options[at], route, given, list) }

  claim is_way(answer, bare, options, given)
    == (fills(answer, given, staircase) and adds_only(answer, given, routes, list))

  if answer.size == given.size {
    prove every at, route in routes {
      is_among(answer, options[at].route, options[at].words)
        == ((any word in words.listed { words.spells(route.map(bar => some(answer[bar])), word) })
          and ((every bar in route { given[bar] is not none }) or is_among(answer, route, list)))
    } by {
      starts_with_every_word(answer, options[at], route, given, list)
    }
  }
}

spec fn is_fresh(options: Options, route: Route, given: [Letter?], list: [Text]) -> Bool {
  options.route == route and every word: Text {
    options.words.has(word)
      == (words.listed.has(word)
        and word.size == route.size
        and ((every bar in route { given[bar] is not none }) or list.has(word)))
  }
}

proof fn starts_with_every_word(
  answer: [Letter],
  options: Options,
  route: Route,
  given: [Letter?],
  list: [Text],
) {
  require answer.size == given.size and every bar in route { 0 <= bar < given.size }
  require is_fresh(options, route, given, list)
  claim is_among(answer, options.route, options.words)
    == ((any word in words.listed { words.spells(route.map(bar => some(answer[bar])), word) })
      and ((every bar in route { given[bar] is not none }) or is_among(answer, route, list)))
}

// So a letter that some route has no room for can be passed over.
proof fn leaves_room_for_a_way(answer: [Letter], options: Options, bar: Int) {
  require are_distinct(answer) and 0 <= bar < answer.size
  require every crossed in options.route { 0 <= crossed < answer.size }
  require is_among(answer, options.route, options.words)
  claim any word in options.words { allows(word, options.route, bar, answer[bar]) }
}

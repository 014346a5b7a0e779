import random
import ./board
import ./draft { Draft }
import ./puzzle { Puzzle }
import ./search
import ./sketches { all_slants, benches, crossing, sketch, two_chains }

fn staircase_of(draft: Draft) -> Staircase { draft.staircase() else panic("it has tracks") }

fn filled(tracks: Str, letters: Str) -> Text? {
  board.as_text((try sketch(tracks, letters).filled()).on_bars())
}

test "Fill uses familiar words if it can, then any listed ones, and else finds no way" {
  expect filled(crossing, "cd") == "cdogt"
  expect filled(crossing, "fy") == "fyenw"
  expect filled(crossing, "pz") is none
  expect sketch(crossing, "pz").readings().all(reading => reading.verdict == :open)
}

test "a rare word of the maker's own doesn't let rare ones into the other routes" {
  expect not wildwood.familiar.has("alb")
  answer = filled(two_chains, "a.l.b.") else panic("there's room for another word")
  expect wildwood.familiar.has(answer[1..2] + answer[3..4] + answer[5..6])
}

test "a staircase that's all lettered is left alone, or has no way" {
  expect filled(crossing, "chatm") == "chatm" and filled(crossing, "thacm") is none
}

test "there's no way for a route that's too short, or for all eighteen slanting tracks" {
  set_time_limit(120s)
  expect filled("H-1L H-1R 1L-2M 2M-3L", "") is none
  expect filled(all_slants, "") is none
  expect filled(benches, "bp........hs") is not none
}

// The other search is given the maker's letters and a few more, so that it can try everything.
test "Fill finds a way whenever the top-down search does, and a familiar one if that does" {
  var rng = random.new(each(0..12)), alphabet: List<u8> = "bcdfghlmnprstw".bytes
  rng.shuffle(edit alphabet)
  staircase = staircase_of(sketch(each(Text(crossing), Text(two_chains))))
  few = alphabet[..6] + "aeo".bytes
  for list in [words.listed, wildwood.familiar] {
    for known in search.letterings(staircase, few, list, limit: 2) {
      given = known.map(letter => if rng.chance(0.5) { some(letter) } else { none })
      answer = fill(staircase, given) else panic("there's a way")
      solved = Puzzle.of(staircase, answer) else panic("every route is a word")
      for bar, letter in given { expect letter is none or letter == answer[bar] }
      for route in solved.routes { expect list.has(route.map(bar => answer[bar]).utf8_lossy()) }
    }
  }
}

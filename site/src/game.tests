import random
import test_tabs { BrowserTab, css, open_tab, wait }
import ./player {
  Listener, advice, bar, bars, hints_to_solve, open_with, rack, routes, type_letters,
}
import ./speaker { Speaker }
import ./stored { attempt_with, progress_key, progress_save }

with test_tabs, Speaker = Listener {}

test "solving a puzzle offers the next, and marks it on the trail for good" {
  tab = open_tab("/")
  type_letters(tab, "flo")
  expect not tab.is_visible("Walk on") and tab.is_disabled("Previous puzzle")
  type_letters(tab, "g")
  expect advice(tab) == "Every route rings!"
  tab.click("Walk on")
  expect tab.is_visible("The Crossing") and rack(tab) == "BFGOX" and routes(tab).size == 4
  tab.click("Previous puzzle")
  expect bars(tab) == "FLOG"
  tab.click("Clear")
  tab.click("Trail")
  expect tab.is_visible("1 of 12 solved") and tab.is_visible("First Light, solved")
  expect tab.texts(css(".clearing small"))[..3] == ["♪ Solved", "4 routes", "4 routes"]
}

test "each puzzle keeps its tiles, and a reload comes back to the same one" {
  tab = open_tab("/")
  type_letters(tab, "f")
  tab.click("Trail")
  tab.click("River Landing")
  type_letters(tab, "bo")
  tab.reload()
  expect bars(tab) == "BO..." and routes(tab) == ["BO..", "BO..", "O..", "O.."]
  tab.click("Trail")
  tab.click("First Light")
  expect bars(tab) == "F..."
}

test "leaving a puzzle stops its ball, and leaves nothing picked or to undo" {
  tab = open_tab("/")
  tab.click("Next puzzle")
  type_letters(tab, "bfoxg")
  wait(5s)
  tab.click(bar(5))
  expect tab.count(css(".rolling")) == 1
  tab.click("Previous puzzle")
  expect tab.count(css(".rolling")) == 0 and tab.count(css(".waiting .ball")) == 2
  expect tab.is_disabled("Undo") and tab.count(css("[aria-pressed=true]")) == 0
}

test "a Clear can still be undone after choosing the open puzzle on the map" {
  tab = open_tab("/")
  type_letters(tab, "flo")
  tab.click("Clear")
  tab.click("Trail")
  tab.click("First Light")
  tab.press("ctrl+z")
  expect bars(tab) == "FLO."
}

test "two tabs play different puzzles without losing each other's tiles" {
  (first, second) = (open_tab("/"), open_tab("/"))
  second.click("Next puzzle")
  type_letters(first, "f")
  type_letters(second, "b")
  type_letters(first, "l")
  expect bars(first) == "FL.." and bars(second) == "B...."
  first.click("Next puzzle")
  second.click("Previous puzzle")
  expect bars(first) == "B...." and bars(second) == "FL.."
}

test "the last puzzle of all can be solved, and leads nowhere" {
  tab = open_with(`{"last_opened":1000000}`)
  expect tab.is_visible("Puzzle 1000000") and tab.is_disabled("Next puzzle")
  expect hints_to_solve(tab) == bars(tab).size and not tab.is_visible("Walk on")
}

test "a puzzle that one tab solves stays solved when another moves a tile in it" {
  (first, second) = (open_tab("/"), open_tab("/"))
  type_letters(first, "flog")
  second.press_in(bar(1), "o")
  expect bars(first) == "OLFG" and bars(second) == "OLFG"
  first.reload()
  expect first.is_visible("Puzzle 1 · solved") and bars(first) == "OLFG"
}

test "Undo never erases another tab's move, and outlasts its moves in another puzzle" {
  (first, second) = (open_tab("/"), open_tab("/"))
  type_letters(first, "f")
  type_letters(second, "l")
  expect bars(first) == "FL.." and first.is_disabled("Undo")
  first.click("Next puzzle")
  type_letters(first, "b")
  second.click("Undo")
  expect bars(second) == "F..." and bars(first) == "B...."
}

test "a key in a tab that was left open doesn't wipe out what was played in another" {
  (forgotten, played) = (open_tab("/"), open_tab("/"))
  type_letters(played, "fl")
  played.click("Hint")
  forgotten.press_in(bar(4), "delete")
  played.reload()
  expect bars(played) == "FLO." and played.texts(css(".hint")) == ["O"]
}

// Between them, these keys reach every way to change a puzzle.
const moves = [
  (bar(1), "g"),
  (bar(2), "delete"),
  (bar(4), "delete"),
  (bar(1), "ctrl+z"),
  (css("button", text: "Hint"), "enter"),
  (css("button", text: "Clear"), "enter"),
]

fn shown(tab: BrowserTab) -> (Text, List<Text>) { (bars(tab), tab.texts(css(".hint"))) }

// A tab that's frozen, or in the back/forward cache, isn't told of another's saves.
test "a move in a tab that has fallen behind does what it would in a tab that has just opened" {
  (target, key) = each(moves)
  attempt = each(`{"letters":"lfo.","hints":".f.."}`, `{"letters":"f...","hints":"f.o."}`)
  newer = progress_save([(1, attempt), (2, attempt_with("b...."))])
  behind = open_tab("/", browser: "another")
  type_letters(behind, "f")
  behind.store(:local, progress_key, newer, is_heard: each(true, false))
  fresh = open_with(newer)
  for tab in [behind, fresh] {
    tab.press_in(target, key)
    tab.click("Turn the sound off")
  }

  expect shown(behind) == shown(fresh)
  expect behind.stored(:local, progress_key) == fresh.stored(:local, progress_key)
}

test "the owl places a tile that suits the player's own, and its mark outlasts a Clear" {
  tab = open_tab("/")
  type_letters(tab, "lg")
  tab.click("Hint")
  expect bars(tab) == "LF.." and advice(tab) == "The owl puts F in row 1."
  tab.click("Clear")
  expect advice(tab) == "Put a tile on each bar, so that every route down spells a word."
  tab.reload()
  expect bars(tab) == "...." and tab.texts(css("#bar-2 .hint")) == ["F"]
  expect hints_to_solve(tab) == 4 and bars(tab) == "LFOG" and tab.is_disabled("Hint")
  tab.click("Clear")
  expect tab.count(css(".hint")) == 0
}

type Move =
  | typed(tile: Int, bar: Int)
  | tapped(tile: Int, bar: Int)
  | rubbed_out(bar: Int)
  | undo
  | clear
  | other_puzzle
  | look_around(way: Int)
  | reload

fn draw_move(edit rng: random.Rng) -> Move {
  match rng.below(14) {
    0..=2 => :typed(rng.below(5), rng.below(5))
    3..=5 => :tapped(rng.below(5), rng.below(5))
    6 => :rubbed_out(rng.below(5))
    7 | 8 => :undo
    9 => :clear
    10 => :other_puzzle
    11 | 12 => :look_around(rng.below(3))
    else => :reload
  }
}

// The second and third puzzles have five bars each, and share two tiles.
const model_tiles = ["BFGOX", "ABORT"]

const model_routes = [
  [[0, 2, 3][..], [0, 2, 4], [1, 2, 3], [1, 2, 4]],
  [[0, 1, 2, 3][..], [0, 1, 2, 4], [1, 2, 3], [1, 2, 4]],
]

fn with_tile(letters: [u8], tile: u8, at: Int) -> List<u8> {
  List.filled_by(letters.size, other => {
    if other == at { tile } else if letters[other] == tile { letters[at] } else { letters[other] }
  })
}

// None of these leaves the puzzle, so none may change its tiles or what can be undone.
fn look_around(tab: BrowserTab, way: Int) {
  tab.click(if way == 0 { "How to play" } else { "Trail" })
  tab.click(["Back to the forest", "Close", css(".clearing[aria-current]")][way])
}

// A page is too slow for hundreds of generated runs, so this plays a few long ones.
test "the page agrees with a plain list of letters for each puzzle" {
  set_time_limit(120s)
  tab = open_with(`{"last_opened":2}`)
  var boards: List<List<u8>> = [".....".bytes, ".....".bytes]
  var current = 0, earlier = List<List<u8>>()
  var rng = random.new(each(1..=4))
  for _ in 0..60 {
    move = draw_move(edit rng)
    before = copy boards[current]
    tiles = model_tiles[current]
    match move {
      :typed(tile, at) => {
        tab.press_in(bar(at + 1), tiles[tile..tile + 1].lower_ascii())
        boards[current] = with_tile(before, tiles[tile], at)
      }
      :tapped(tile, at) => {
        from = before.find(tiles[tile])
        tab.click(from.map(it => bar(it + 1)) else "Tile {Char(tiles[tile])}")
        tab.click(bar(at + 1))
        boards[current] = with_tile(before, tiles[tile], at)
      }
      :rubbed_out(at) => {
        tab.press_in(bar(at + 1), "delete")
        boards[current][at] = '.'
      }
      :undo => {
        tab.press("ctrl+z")
        if earlier.pop() is some(letters) { boards[current] = letters }
      }
      :clear => if before != ".....".bytes {
        tab.click("Clear")
        boards[current].fill('.')
      }
      :other_puzzle => {
        tab.click(if current == 0 { "Next puzzle" } else { "Previous puzzle" })
        current = 1 - current
      }
      :look_around(way) => look_around(tab, way)
      :reload => tab.reload()
    }

    if move is :other_puzzle | :reload {
      earlier.clear()
    } else if move != :undo and boards[current] != before {
      earlier.push(before)
    }

    letters = boards[current]
    expect bars(tab).bytes == letters and tab.is_disabled("Undo") == earlier.is_empty()
    expect rack(tab).bytes == model_tiles[current].bytes.filter(tile => not letters.has(tile))
    expect routes(tab)
      == model_routes[current].map(route => route.map(at => letters[at]).utf8_lossy())
  }

  tab.reload()
  expect bars(tab).bytes == boards[current]
}

test "what Undo brings back is saved" {
  tab = open_tab("/")
  type_letters(tab, "fl")
  tab.click("Undo")
  tab.reload()
  expect bars(tab) == "F..."
}

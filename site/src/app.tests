import test_tabs { BrowserTab, css, open_tab }
import ./player { Listener, advice, bar, bars, open_puzzle, rack, routes, turn_knobs, type_letters }
import ./rules/sketches { code_of, sketch }

with test_tabs, Speaker = Listener {}

test "the first staircase has four bars, four tiles and two routes" {
  tab = open_tab("/")
  expect bars(tab) == "...." and rack(tab) == "FGLO" and routes(tab) == ["...", "..."]
  expect tab.is_disabled("Undo") and tab.is_disabled("Clear")
}

test "a tile and a bar can be tapped in either order, and a shared bar is in both routes" {
  tab = open_tab("/")
  tab.click("Tile O")
  expect advice(tab) == "Now choose a bar for O."
  tab.click(bar(3))
  tab.click(bar(2))
  expect advice(tab) == "Now choose a tile for this bar."
  tab.click("Tile L")
  expect bars(tab) == ".LO." and rack(tab) == "FG" and routes(tab) == [".O.", "LO."]
  expect advice(tab) == "No route is dull yet. 2 tiles to go."
}

test "tiles swap between bars, give way to one from the rack, and can be taken back" {
  tab = open_tab("/")
  type_letters(tab, "fl")
  tab.click(bar(1))
  tab.click(bar(2))
  expect bars(tab) == "LF.."
  tab.click(bar(1))
  tab.click("Tile G")
  expect bars(tab) == "GF.." and rack(tab) == "LO"
  tab.click(bar(4))
  tab.click(bar(1))
  tab.click("Take back F")
  expect bars(tab) == "...G" and rack(tab) == "FLO"
}

test "a second tap, or Escape, lets go of a tile" {
  tab = open_tab("/")
  tab.click("Tile O")
  if each(true, false) { tab.click("Tile O") } else { tab.press("escape") }
  tab.click(bar(1))
  expect bars(tab) == "...."
}

test "a broken route is marked from the letter where it fails, and the advice says why" {
  tab = open_tab("/")
  type_letters(tab, "fgl")
  expect routes(tab) == ["FL.", "GL."] and tab.texts(css(".dull")) == ["L"]
  expect tab.texts(css(".broken")) == ["L"]
  expect advice(tab) == "No listed word of 3 letters begins GL."
  tab.click("Clear")
  type_letters(tab, "lfog")
  expect tab.count(css(".broken")) == 0 and tab.texts(css("h2 small")) == ["2 of 2 ring"]
  tab.click(bar(2))
  tab.click(bar(4))
  expect routes(tab) == ["LOF", "GOF"] and tab.texts(css("h2 small")) == ["0 of 2 ring"]
  expect advice(tab) == "LOF isn't in the word list."
  expect tab.is_visible("Route 1: L O F, dull from letter 3")
}

test "the advice shows a bare bar as a blank, and speaks of the first route that's dull" {
  tab = open_tab("/")
  tab.press_in(bar(3), "f")
  tab.press_in(bar(4), "g")
  expect routes(tab) == [".FG", ".FG"] and advice(tab) == "No listed word of 3 letters begins _FG."
  tab.press_in(bar(2), "l")
  expect tab.is_visible("Route 2: L F G, dull from letter 2")
  expect advice(tab) == "No listed word of 3 letters begins _FG."
}

test "the advice counts the letters of the route that's dull, where routes differ in length" {
  tab = open_tab("/")
  tab.click("Trail")
  tab.click("River Landing")
  tab.press_in(bar(2), "r")
  tab.press_in(bar(3), "t")
  expect routes(tab) == [".RT.", ".RT.", "RT.", "RT."]
  expect advice(tab) == "No listed word of 3 letters begins RT."
  tab.press_in(bar(1), "b")
  expect advice(tab) == "No listed word of 4 letters begins BRT."
}

test "the keyboard moves between bars, fills them and rubs them out" {
  tab = open_tab("/")
  type_letters(tab, "fq")
  expect advice(tab) == "This puzzle has no Q tile." and tab.is_focused(bar(2))
  tab.press("down")
  type_letters(tab, "og")
  expect bars(tab) == "F.OG" and tab.is_focused(bar(2))
  tab.press("backspace")
  expect bars(tab) == "..OG" and tab.is_focused(bar(1))
  tab.press("right")
  tab.press("right")
  tab.press("enter")
  tab.press("up")
  tab.press("enter")
  expect bars(tab) == "O..G"
  tab.press("delete")
  expect bars(tab) == "...G"
}

// The Burrows has rows of two, three, two and one.
test "an arrow key goes to the next bar or the nearest in the next row, and stops at the ends" {
  tab = open_puzzle(8)
  (from, key, to) = each(
    (5, "left", 4),
    (1, "left", 1),
    (8, "right", 8),
    (5, "down", 7),
    (5, "up", 2),
    (2, "up", 2),
    (8, "down", 8),
  )
  tab.press_in(bar(from), key)
  expect tab.is_focused(bar(to))
}

test "a capital is typed like a small letter, on the bar that's picked, and Space is a tap" {
  tab = open_tab("/")
  tab.press_in(bar(3), "space")
  tab.press_in("Roll the balls", "shift+o")
  expect bars(tab) == "..O."
}

test "a key that's held down, or pressed with Alt, Ctrl or Command, places no more tiles" {
  tab = open_tab("/")
  tab.key_down("f")
  tab.key_repeat("f")
  tab.key_up("f")
  for key in ["alt+l", "ctrl+l", "meta+l"] { tab.press(key) }
  expect bars(tab) == "F..."
  tab.press("meta+z")
  expect bars(tab) == "...."
}

test "a bar's label has its row, its tile and its hint" {
  tab = open_puzzle(2, "bf")
  tab.click("Hint")
  expect advice(tab) == "The owl puts O in row 2."
  expect [2, 3, 4].map(number => tab.name_of(bar(number)))
    == ["Bar 2, row 1: F", "Bar 3, row 2: O, hinted O", "Bar 4, row 3: bare"]
}

test "a route is shown as dull to its end, and only the bar where it fails is cracked" {
  tab = open_puzzle(6, "skterna")
  expect routes(tab) == ["SKERA", "SKENA", "STERA", "STENA"]
  expect tab.texts(css(".route .dull")).join("") == "RANAAA"
  expect tab.texts(css(".broken")) == ["R", "N", "A"]
}

test "Undo takes back a move or a Clear, and lets go of what was picked" {
  tab = open_tab("/")
  type_letters(tab, "flo")
  tab.click("Clear")
  tab.click(bar(1))
  tab.click("Undo")
  expect bars(tab) == "FLO." and advice(tab) == "No route is dull yet. 1 tile to go."
  tab.press("ctrl+z")
  expect bars(tab) == "FL.."
}

test "a toadstool glows for each word, and the sun comes out for them all" {
  tab = open_tab("/")
  type_letters(tab, "f")
  tab.press("down")
  type_letters(tab, "og")
  expect tab.count(css(".toadstool.lit")) == 1 and tab.count(css(".sunny")) == 0
  tab.click(css(".owl"))
  expect tab.count(css(".toadstool.lit")) == 2 and tab.count(css(".sunny")) == 1
}

test "the largest puzzle fits a phone, a tablet and a laptop, with nothing to scroll to" {
  tab = open_tab("/")
  (width, height) = each((360, 740), (844, 390), (820, 1180), (1024, 640))
  tab.resize(width, height)
  tab.click("Trail")
  tab.click("The Old Oak")
  for box in tab.bounding_boxes(css(".bar, .slot, .route, .tools button")) {
    expect box.x >= 0.0 and box.x + box.width <= F64(width)
    expect box.y >= 0.0 and box.y + box.height <= F64(height)
  }
}

test "on a phone, two lines under the clue leave every control in sight" {
  tab = open_puzzle(7)
  tab.resize(390, 800)
  player.strike(tab, "ding ride song")
  expect tab.count(css(".warning, .spared")) == 2
  expect tab.bounding_box("Trail").y < tab.bounding_box(css(".clue")).y
  for box in tab.bounding_boxes(css("button, .bar, .warning, .spared")) {
    expect box.x >= 0.0 and box.x + box.width <= 390.0
    expect box.y >= 0.0 and box.y + box.height <= 800.0
  }
}

test "on a phone, there's a clear gap between any two of The Old Oak's routes" {
  tab = open_puzzle(12, each("", "sbtoanrcek"))
  tab.resize(390, 800)
  boxes = tab.bounding_boxes(css(".route"))
  expect boxes.size == 9
  for at, box in boxes {
    for earlier in boxes[..at] {
      expect box.x - earlier.x - earlier.width >= 9.0 or box.y - earlier.y - earlier.height >= 4.0
    }
  }
}

// This is a window of 1280 by 800, zoomed to 300%.
test "the staircase is still there when the page is zoomed in" {
  tab = open_tab("/")
  tab.resize(426, 266)
  expect tab.bounding_box(css(".scene")).width >= 180.0 and tab.bounding_box("Tile F").width >= 16.0
}

// The sizes go down to a laptop's at 400% zoom, and straddle those at which the layout changes.
test "in any window, the largest puzzle is big enough to play, and nothing covers it" {
  set_time_limit(120s)
  tab = open_puzzle(12, each("", "sbtoanrcek"))
  expect_room_in_any_window(tab)
}

test "so is the largest made puzzle, with the widest name and clue" {
  set_time_limit(120s)
  largest = sketch(sketches.fifteen_routes, "htuornibeasd")
  tab = open_tab("/#{code_of(largest, name: "W".repeat(24), clue: "W".repeat(80))}")
  expect routes(tab).size == 15
  expect_room_in_any_window(tab)
}

test "so is that puzzle with a line about the struck words that it needs" {
  set_time_limit(120s)
  largest = sketch(sketches.fifteen_routes, "htuornibeasd")
  tab = open_tab("/#{code_of(largest, name: "W".repeat(24), clue: "W".repeat(80))}")
  player.strike(tab, sketches.spelled(largest).join(" "))
  expect tab.is_visible(css(".spared"))
  expect_room_in_any_window(tab)
}

test "so is a puzzle with both that line and a warning about its clue" {
  set_time_limit(120s)
  tab = open_puzzle(7)
  player.strike(tab, "ding ride song")
  expect tab.is_visible(css(".spared")) and tab.is_visible(css(".warning"))
  expect_room_in_any_window(tab)
}

test "so is the workshop, with its largest draft" {
  set_time_limit(120s)
  tab = open_tab("/#workshop")
  turn_knobs(tab, more_slants)
  expect_room_in_any_window(tab)
}

fn expect_room_in_any_window(tab: BrowserTab) {
  for width in [320, 426, 500, 568, 639, 640, 667, 844, 992, 993, 1280] {
    for height in [256, 320, 400, 544, 545, 800, 1200] {
      tab.resize(width, height)
      page = tab.bounding_box(css("main"))
      parts = tab.bounding_boxes(css(".panel, .scene, .slots, .advice > *"))
      expect parts.all(box => box.x >= 0.0 and box.x + box.width <= F64(width))
      expect parts.all(box => box.y >= page.y and box.y + box.height <= page.y + page.height)
      expect parts.all(box => parts.count(other => box.overlaps(other)) == 1)
      expect tab.bounding_boxes(css(".bar, .slot")).all(box => min(box.width, box.height) >= 15.0)
    }
  }
}

test "random play never breaks the page" {
  set_time_limit(120s)
  open_tab("/").run_random_steps(80)
}

test "nor does random work in the workshop, or random play of a made puzzle" {
  set_time_limit(120s)
  open_tab("/#{each(Text("workshop"), sketches.pets_code())}").run_random_steps(60)
}

// These are the slanting tracks that the first draft doesn't have.
const more_slants = "1L-2L 1R-2R 2L-3L 2R-3R 3L-4L 3L-4M 3R-4M 3R-4R 4L-5L 4M-5L 4M-5R 4R-5R"

test "on a phone, the largest draft can be made by touch, and its puzzle played" {
  set_time_limit(120s)
  tab = open_tab("/#workshop")
  tab.resize(390, 800)
  for name in more_slants.words() { tab.tap(player.knob(name)) }
  expect bars(tab).size == 12 and routes(tab).size == 18
  for box in tab.bounding_boxes(css(".knob, .bar, .route, .slot")) {
    expect box.x >= 0.0 and box.x + box.width <= 390.0 and min(box.width, box.height) >= 24.0
  }

  tab.tap("Route 18: blank blank blank blank blank, unfinished")
  expect tab.count(css(".track.lit")) == 5
  for name in ["2M-3R", "4M-5L"] { tab.tap(player.knob(name)) }
  tap_in(tab, "BPEUANRCTKHS")
  expect routes(tab).join(" ") == "BENCH BENTS BUNCH BUNTS PUNCH PUNTS PARTS PARKS"
  tab.tap("Play it")
  for box in tab.bounding_boxes(css(".bar, .slot, .route, .tools button")) {
    expect box.x >= 0.0 and box.x + box.width <= 390.0 and min(box.width, box.height) >= 24.0
    expect box.y >= 0.0 and box.y + box.height <= 800.0
  }

  tap_in(tab, "BPEUANRCTKHS")
  expect advice(tab) == "Every route rings!"
}

fn tap_in(tab: BrowserTab, letters: Str) {
  for at, letter in letters.bytes {
    tab.tap(bar(at + 1))
    tab.tap("Tile {Char(letter)}")
  }
}

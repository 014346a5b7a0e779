import test_tabs { BrowserTab, css, open_blank_tab, open_tab, wait }
import ./player {
  Listener, advice, bar, bars, heading, knob, routes, tab_to, tracks_on, turn_knobs, type_letters,
}
import ./rules/sketches { all_slants, crossing, more_slants }
import ./speaker { Speaker }
import ./stored { draft_key, progress_key }

with test_tabs, Speaker = Listener {}

test "the map leads to the workshop, whose first draft is The Crossing's staircase, bare" {
  tab = open_tab("/")
  type_letters(tab, "flog")
  tab.click("Trail")
  tab.click("Workshop")
  expect tracks_on(tab) == crossing and bars(tab) == "....." and routes(tab).size == 4
  expect tab.name_of(bar(3)) == "Bar 3, row 2 middle: bare" and tab.is_disabled("Undo")
  (saved, sounds) = (tab.stored(:local, progress_key), Speaker.play.calls.size)
  type_letters(tab, "fz")
  tab.press("ctrl+z")
  wait(5s)
  expect bars(tab) == "F...." and Speaker.play.calls.size == sounds
  if each(true, false) { tab.click("Back to the forest") } else { tab.back() }
  expect heading(tab)[1] == "First Light" and bars(tab) == "FLOG"
  expect tab.stored(:local, progress_key) == saved
}

test "letters swap, a third track is refused, bars go with their tracks, and Undo brings them back" {
  tab = open_tab("/#workshop")
  type_letters(tab, "chatm")
  expect routes(tab) == ["CAT", "CAM", "HAT", "HAM"]
  tab.press_in(bar(1), "t")
  expect routes(tab) == ["TAC", "TAM", "HAC", "HAM"]
  expect tab.is_visible("Route 1: T A C, dull from letter 3")
  expect tab.is_visible("Route 3: H A C, dull from letter 3")
  expect tab.texts(css(".route .dull")) == ["C", "C"] and tab.texts(css(".broken")) == ["C"]
  tab.click("Undo")
  turn_knobs(tab, "H-2M")
  expect advice(tab) == "Two tracks already leave the hopper. Turn one of them off first."
  expect tracks_on(tab) == crossing
  turn_knobs(tab, "H-1L")
  expect routes(tab) == ["HAT", "HAM"] and tracks_on(tab) == "H-1R 1R-2M 2M-3L 2M-3R"
  expect not advice(tab).starts_with("Two tracks")
  turn_knobs(tab, "2M-3R")
  expect routes(tab) == ["HAT"] and advice(tab) == "That's a word. Now add a second route."
  tab.click("Undo")
  tab.click("Undo")
  expect routes(tab) == ["CAT", "CAM", "HAT", "HAM"]
}

test "a track is turned by Enter or Space, and a bar that comes back is bare" {
  tab = open_tab("/#workshop")
  type_letters(tab, "chatm")
  tab.press_in(knob("H-1L"), "enter")
  expect bars(tab) == "HATM" and tab.is_focused(knob("H-1L"))
  tab.press("space")
  expect bars(tab) == ".HATM" and routes(tab) == [".", "HAT", "HAM"]
}

test "a draft can lose every track, and be built up again" {
  tab = open_tab("/#workshop")
  turn_knobs(tab, "H-1L H-1R")
  type_letters(tab, "a")
  tab.reload()
  expect bars(tab) == "" and routes(tab) == [] and tab.count(css(".knob")) == 3
  turn_knobs(tab, all_slants)
  expect bars(tab).size == 12 and routes(tab).size == 18 and tab.count(css(".knob")) == 26
}

test "choosing a route in the list lights its tracks" {
  tab = open_tab("/#workshop")
  tab.press_in("Route 4: blank blank blank, unfinished", "enter")
  expect tab.count(css(".track.lit")) == 3 and tab.count(css(`.track.lit[d^="M 362 "]`)) == 1
  tab.press_in(knob("2M-3L"), "enter")
  expect tab.count(css(".track.lit")) == 0
}

test "the draft survives a reload, as Undo left it" {
  tab = open_tab("/#workshop")
  turn_knobs(tab, "3L-5L")
  type_letters(tab, "cha")
  tab.click("Undo")
  tab.reload()
  expect tracks_on(tab) == "{crossing} 3L-5L" and bars(tab) == "CH...."
}

test "a saved draft that makes no sense gives way to the first" {
  tab = open_blank_tab()
  tab.store(:local, draft_key, each("nonsense", `{"tracks":"111","letters":"zz"}`))
  tab.visit("/#workshop")
  expect tracks_on(tab) == crossing and bars(tab) == "....."
}

test "two tabs share the draft, and Undo never erases the other's change" {
  (first, second) = (open_tab("/#workshop"), open_tab("/#workshop"))
  type_letters(first, "c")
  turn_knobs(second, "2M-3R")
  expect bars(first) == "C..." and first.is_disabled("Undo")
  second.click("Undo")
  expect bars(first) == "C...." and second.is_disabled("Undo")
}

// The newer draft has only H-1R, with a Z on its bar.
test "a change in a tab that has fallen behind builds on the newer draft" {
  tab = open_tab("/#workshop")
  newer = `{"tracks":"00100000000000000000000000","letters":".z.........."}`
  tab.store(:local, draft_key, newer, is_heard: false)
  (number, expected) = each((1, "Z"), (2, "Q"), (5, "Z"))
  tab.press_in(bar(number), "q")
  expect bars(tab) == expected and tracks_on(tab) == "H-1R"
}

test "a letter and a bar can be tapped in either order, and one that's in use moves or swaps" {
  tab = open_tab("/#workshop")
  for target in ["Tile C", bar(1), bar(4), "Tile T"] { tab.click(target) }
  expect bars(tab) == "C..T." and advice(tab) == "No route is dull yet. 3 bars to go."
  for target in [bar(1), "Move T"] { tab.click(target) }
  expect bars(tab) == "T..C."
  for target in ["Move C", bar(2), bar(1), "Tile Z"] { tab.click(target) }
  expect bars(tab) == "ZC..."
  for target in ["Move C", "Move C", bar(3)] { tab.click(target) }
  expect bars(tab) == "ZC..." and advice(tab) == "Now choose a tile for this bar."
}

test "a letter can be rubbed out with no keyboard, and Clear is one step to undo" {
  tab = open_tab("/#workshop")
  type_letters(tab, "chatm")
  expect advice(tab) == "Every route is a word. Now name it, and share it."
  tab.click("Rub out")
  expect advice(tab) == "First choose a bar to rub out."
  for target in [bar(3), "Rub out"] { tab.click(target) }
  expect bars(tab) == "CH.TM"
  tab.click("Clear")
  expect bars(tab) == "....." and tracks_on(tab) == crossing and tab.is_disabled("Clear")
  tab.click("Undo")
  expect bars(tab) == "CH.TM"
}

test "letters can be dragged on, between and off the bars" {
  tab = open_tab("/#workshop")
  tab.drag("Tile Q", bar(1))
  tab.drag("Tile Z", bar(5))
  tab.drag(bar(1), bar(5))
  expect bars(tab) == "Z...Q"
  tab.drag("Move Z", bar(2))
  tab.drag(bar(5), css("h1"))
  expect bars(tab) == ".Z..."
}

test "a bar that was picked is let go when a track changes, or the workshop is left" {
  tab = open_tab("/#workshop")
  tab.click(bar(5))
  turn_knobs(tab, "2M-3R")
  tab.click("Tile Z")
  expect bars(tab) == "...."
  tab.click("Back to the forest")
  tab.click(bar(1))
  expect bars(tab) == "...."
}

test "the advice tells of a dull route, a short one, or none at all" {
  tab = open_tab("/#workshop")
  type_letters(tab, "thacm")
  expect advice(tab) == "TAC isn't in the word list."
  turn_knobs(tab, "1R-2R")
  expect advice(tab) == "Route 5 is too short. A word needs at least three bars."
  turn_knobs(tab, "H-1L H-1R")
  expect advice(tab) == "Turn on a track from the hopper to begin."
}

test "a puzzle can be made, played and removed with the keyboard alone" {
  set_time_limit(120s)
  tab = open_tab("/")
  for target in [Text("Trail"), Text("Workshop"), knob("H-1L"), Text("Fill")] {
    tab_to(tab, target, within: 100)
    tab.press("enter")
    wait(1s)
  }

  expect routes(tab).size == 2 and tab.count(css(".route.word")) == 2
  tab_to(tab, "Name", within: 100)
  type_letters(tab, "duo")
  for target in ["Play it", "Trail", "Remove duo", "Remove"] {
    tab_to(tab, target, within: 100)
    tab.press("enter")
  }

  expect tab.count(css(".made li")) == 0 and heading(tab)[1] == "First Light"
}

// Taps this point of the window, with a finger or else the mouse.
fn tap_at(tab: BrowserTab, x: F64, y: F64, is_finger: Bool) {
  scene = tab.bounding_box(css(".scene"))
  if is_finger {
    tab.finger_down(css(".scene"), x - scene.x, y - scene.y)
    tab.finger_up()
  } else {
    tab.point_at(css(".scene"), x - scene.x, y - scene.y)
    tab.pointer_down()
    tab.pointer_up()
  }
}

test "a tap just inside either end of a bar chooses it, though there's a knob beside it" {
  set_time_limit(120s)
  (width, height, is_finger) = each((1280, 900, false), (390, 800, true))
  tab = open_blank_tab()
  tab.resize(width, height)
  tab.store(:local, draft_key, `{"tracks":"10110101111110101101010111","letters":"cpoulradtyes"}`)
  tab.visit("/#workshop")
  for at, face in tab.bounding_boxes(css(".bar .face")) {
    for x in [face.x + 4.0, face.x + face.width - 4.0] {
      tap_at(tab, x, face.y + face.height / 2.0, is_finger)
      expect routes(tab).size == 13 and tab.attribute(bar(at + 1), "aria-pressed") == "true"
      tab.press("escape")
    }
  }

  if is_finger { tab.tap(knob("2M-4M")) } else { tab.click(knob("2M-4M")) }
  expect routes(tab).size == 11 and not tracks_on(tab).contains("2M-4M")
}

fn tap_in(tab: BrowserTab, letters: Str) {
  for at, letter in letters.bytes {
    tab.tap(bar(at + 1))
    tab.tap("Tile {Char(letter)}")
  }
}

test "on a phone, the largest draft can be made by touch, and its puzzle played" {
  set_time_limit(120s)
  tab = open_tab("/#workshop")
  tab.resize(390, 800)
  for name in more_slants.words() { tab.tap(knob(name)) }
  expect bars(tab).size == 12 and routes(tab).size == 18
  for box in tab.bounding_boxes(css(".knob, .bar, .route, .slot")) {
    expect box.x >= 0.0 and box.x + box.width <= 390.0 and min(box.width, box.height) >= 24.0
  }

  tab.tap("Route 18: blank blank blank blank blank, unfinished")
  expect tab.count(css(".track.lit")) == 5
  for name in ["2M-3R", "4M-5L"] { tab.tap(knob(name)) }
  tap_in(tab, "BPEUANRCTKHS")
  expect routes(tab).join(" ") == "BENCH BENTS BUNCH BUNTS PUNCH PUNTS PARTS PARKS"
  tab.tap("Play it")
  for box in tab.bounding_boxes(css(".bar, .slot, .route, .tools button")) {
    expect box.x >= 0.0 and box.x + box.width <= 390.0 and min(box.width, box.height) >= 24.0
    expect box.y >= 0.0 and box.y + box.height <= 800.0
  }

  tap_in(tab, "BPEUANRCTKHS")
  expect advice(tab) == "Every route rings!"
}

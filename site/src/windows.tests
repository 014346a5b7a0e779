// That the page fits its window, whatever the size.
import test_tabs { BrowserTab, css, open_tab }
import ./player { Listener, open_puzzle, routes, strike, turn_knobs }
import ./rules/draft { Draft }
import ./rules/sketches { code_of, fifteen_routes, more_slants, sketch, spelled }
import ./speaker { Speaker }

with test_tabs, Speaker = Listener {}

test "the largest puzzle fits a phone, a tablet and a laptop, with nothing to scroll to" {
  tab = open_tab("/")
  (width, height) = each((360, 740), (844, 390), (820, 1180), (1024, 640))
  tab.resize(width, height)
  tab.click("Trail")
  tab.click("The Old Oak")
  for box in tab.bounding_boxes(css(".bar, .slot, .route, .tools button")) {
    expect box.x >= 0.0 and box.x + box.width <= F64(width)
    expect box.y >= 0.0 and box.y + box.height <= F64(height)
  }
}

test "on a phone, two lines under the clue leave every control in sight" {
  tab = open_puzzle(7)
  tab.resize(390, 800)
  strike(tab, "ding ride song")
  expect tab.count(css(".warning, .spared")) == 2
  expect tab.bounding_box("Trail").y < tab.bounding_box(css(".clue")).y
  for box in tab.bounding_boxes(css("button, .bar, .warning, .spared")) {
    expect box.x >= 0.0 and box.x + box.width <= 390.0
    expect box.y >= 0.0 and box.y + box.height <= 800.0
  }
}

test "on a phone, there's a clear gap between any two of The Old Oak's routes" {
  tab = open_puzzle(12, each("", "sbtoanrcek"))
  tab.resize(390, 800)
  boxes = tab.bounding_boxes(css(".route"))
  expect boxes.size == 9
  for at, box in boxes {
    for earlier in boxes[..at] {
      expect box.x - earlier.x - earlier.width >= 9.0 or box.y - earlier.y - earlier.height >= 4.0
    }
  }
}

// This is a window of 1280 by 800, zoomed to 300%.
test "the staircase is still there when the page is zoomed in" {
  tab = open_tab("/")
  tab.resize(426, 266)
  expect tab.bounding_box(css(".scene")).width >= 180.0 and tab.bounding_box("Tile F").width >= 16.0
}

// Every bar and tile has to be big enough to play, and nothing may cover anything else.
// The sizes go down to a laptop's at 400% zoom, and straddle those at which the layout changes.
fn expect_room_in_any_window(tab: BrowserTab) {
  for width in [320, 426, 500, 568, 639, 640, 667, 844, 992, 993, 1280] {
    for height in [256, 320, 400, 544, 545, 800, 1200] {
      tab.resize(width, height)
      page = tab.bounding_box(css("main"))
      parts = tab.bounding_boxes(css(".panel, .scene, .slots, .advice > *"))
      expect parts.all(box => box.x >= 0.0 and box.x + box.width <= F64(width))
      expect parts.all(box => box.y >= page.y and box.y + box.height <= page.y + page.height)
      expect parts.all(box => parts.count(other => box.overlaps(other)) == 1)
      expect tab.bounding_boxes(css(".bar, .slot")).all(box => min(box.width, box.height) >= 15.0)
    }
  }
}

test "the largest numbered puzzle has room in any window" {
  set_time_limit(120s)
  tab = open_puzzle(12, each("", "sbtoanrcek"))
  expect_room_in_any_window(tab)
}

fn largest_draft() -> Draft { sketch(fifteen_routes, "htuornibeasd") }

fn open_largest_made() -> BrowserTab {
  open_tab("/#{code_of(largest_draft(), name: "W".repeat(24), clue: "W".repeat(80))}")
}

test "the largest made puzzle has room in any window, with the widest name and clue" {
  set_time_limit(120s)
  tab = open_largest_made()
  expect routes(tab).size == 15
  expect_room_in_any_window(tab)
}

test "the largest made puzzle has room in any window, with a line about its spared words" {
  set_time_limit(120s)
  tab = open_largest_made()
  strike(tab, spelled(largest_draft()).join(" "))
  expect tab.is_visible(css(".spared"))
  expect_room_in_any_window(tab)
}

test "a puzzle has room in any window, with both a clue's warning and a line about spared words" {
  set_time_limit(120s)
  tab = open_puzzle(7)
  strike(tab, "ding ride song")
  expect tab.is_visible(css(".spared")) and tab.is_visible(css(".warning"))
  expect_room_in_any_window(tab)
}

test "the workshop has room in any window, with its largest draft" {
  set_time_limit(120s)
  tab = open_tab("/#workshop")
  turn_knobs(tab, more_slants)
  expect_room_in_any_window(tab)
}

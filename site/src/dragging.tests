import test_tabs { BrowserTab, css, open_tab }
import ./player { Listener, advice, bar, bars, rack, type_letters }
import ./speaker { Speaker }

with test_tabs, Speaker = Listener {}

// In the first puzzle's picture, this is the middle of the top right bar.
fn point_at_second_bar(tab: BrowserTab) { tab.point_at(css(".stage"), 362.0, 200.0) }

test "a tile can be dragged to a bar, on to another, and back off the staircase" {
  tab = open_tab("/")
  tab.drag("Tile F", bar(1))
  tab.drag("Tile O", bar(2))
  expect bars(tab) == "FO.." and rack(tab) == "GL"
  tab.drag(bar(1), bar(2))
  expect bars(tab) == "OF.."
  tab.drag(bar(2), css("h1"))
  expect bars(tab) == "O..." and advice(tab) == "No route is dull yet. 3 tiles to go."
}

test "the bar under a carried tile lights up, and a tap still works after the drop" {
  tab = open_tab("/")
  tab.hover("Tile F")
  tab.pointer_down()
  point_at_second_bar(tab)
  expect tab.texts(css(".carried")) == ["F"] and tab.count(css("#bar-2.target")) == 1
  tab.pointer_up()
  expect bars(tab) == ".F.." and tab.count(css(".carried")) == 0
  tab.press_in("Tile L", "enter")
  tab.click(bar(1))
  expect bars(tab) == "LF.."
}

test "Escape, or a change to the board, puts a carried tile back" {
  tab = open_tab("/")
  type_letters(tab, "fl")
  tab.hover(bar(1))
  tab.pointer_down()
  point_at_second_bar(tab)
  (key, expected) = each(("escape", "FL.."), ("ctrl+z", "F..."))
  tab.press(key)
  expect tab.count(css(".carried")) == 0
  tab.pointer_up()
  expect bars(tab) == expected
}

test "a second finger can't take over a drag, and an interrupted one moves nothing" {
  tab = open_tab("/")
  tab.finger_down("Tile F", 20.0, 20.0)
  tab.finger_move(css(".stage"), 362.0, 200.0)
  tab.finger_down("Tile O", 20.0, 20.0, finger: 2)
  tab.finger_move(css(".stage"), 178.0, 200.0, finger: 2)
  tab.finger_up(finger: 2)
  expect tab.texts(css(".carried")) == ["F"] and bars(tab) == "...."
  tab.cancel_touch()
  expect tab.count(css(".carried")) == 0 and bars(tab) == "...."
  tab.tap("Tile G")
  tab.tap(bar(4))
  expect bars(tab) == "...G"
}

test "a tile that's carried off and brought back stays put, and isn't left picked" {
  tab = open_tab("/")
  type_letters(tab, "f")
  tab.hover(bar(1))
  tab.pointer_down()
  point_at_second_bar(tab)
  tab.point_at(css(".stage"), 178.0, 200.0)
  tab.pointer_up()
  expect bars(tab) == "F..." and tab.attribute(bar(1), "aria-pressed") == "false"
}

test "a press that strays a little is still a tap, and a drag lets go of what was picked" {
  tab = open_tab("/")
  tab.point_at("Tile F", 20.0, 20.0)
  tab.pointer_down()
  tab.point_at("Tile F", 24.0, 23.0)
  tab.pointer_up()
  expect advice(tab) == "Now choose a bar for F."
  tab.drag("Tile O", css("h1"))
  tab.click(bar(1))
  expect bars(tab) == "...."
}

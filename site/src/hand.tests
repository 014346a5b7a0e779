// Taps and keys in a puzzle. workshop.tests has those that differ for a draft.
import test_tabs { open_tab }
import ./player { Listener, advice, bar, bars, open_puzzle, rack, routes, type_letters }
import ./speaker { Speaker }

with test_tabs, Speaker = Listener {}

test "a tile and a bar can be tapped in either order, and a shared bar is in both routes" {
  tab = open_tab("/")
  tab.click("Tile O")
  expect advice(tab) == "Now choose a bar for O."
  tab.click(bar(3))
  tab.click(bar(2))
  expect advice(tab) == "Now choose a tile for this bar."
  tab.click("Tile L")
  expect bars(tab) == ".LO." and rack(tab) == "FG" and routes(tab) == [".O.", "LO."]
  expect advice(tab) == "No route is dull yet. 2 tiles to go."
}

test "tiles swap between bars, give way to one from the rack, and can be taken back" {
  tab = open_tab("/")
  type_letters(tab, "fl")
  tab.click(bar(1))
  tab.click(bar(2))
  expect bars(tab) == "LF.."
  tab.click(bar(1))
  tab.click("Tile G")
  expect bars(tab) == "GF.." and rack(tab) == "LO"
  tab.click(bar(4))
  tab.click(bar(1))
  tab.click("Take back F")
  expect bars(tab) == "...G" and rack(tab) == "FLO"
}

test "a second tap, or Escape, lets go of a tile" {
  tab = open_tab("/")
  tab.click("Tile O")
  if each(true, false) { tab.click("Tile O") } else { tab.press("escape") }
  tab.click(bar(1))
  expect bars(tab) == "...."
}

test "the keyboard moves between bars, fills them and rubs them out" {
  tab = open_tab("/")
  type_letters(tab, "fq")
  expect advice(tab) == "This puzzle has no Q tile." and tab.is_focused(bar(2))
  tab.press("down")
  type_letters(tab, "og")
  expect bars(tab) == "F.OG" and tab.is_focused(bar(2))
  tab.press("backspace")
  expect bars(tab) == "..OG" and tab.is_focused(bar(1))
  tab.press("right")
  tab.press("right")
  tab.press("enter")
  tab.press("up")
  tab.press("enter")
  expect bars(tab) == "O..G"
  tab.press("delete")
  expect bars(tab) == "...G"
}

// The Burrows has rows of two, three, two and one.
test "an arrow key goes to the next bar or the nearest in the next row, and stops at the ends" {
  tab = open_puzzle(8)
  (from, key, to) = each(
    (5, "left", 4),
    (1, "left", 1),
    (8, "right", 8),
    (5, "down", 7),
    (5, "up", 2),
    (2, "up", 2),
    (8, "down", 8),
  )
  tab.press_in(bar(from), key)
  expect tab.is_focused(bar(to))
}

test "a capital is typed like a small letter, on the bar that's picked, and Space is a tap" {
  tab = open_tab("/")
  tab.press_in(bar(3), "space")
  tab.press_in("Roll the balls", "shift+o")
  expect bars(tab) == "..O."
}

test "a key that's held down, or pressed with Alt, Ctrl or Command, places no more tiles" {
  tab = open_tab("/")
  tab.key_down("f")
  tab.key_repeat("f")
  tab.key_up("f")
  for key in ["alt+l", "ctrl+l", "meta+l"] { tab.press(key) }
  expect bars(tab) == "F..."
  tab.press("meta+z")
  expect bars(tab) == "...."
}

test "Undo takes back a move or a Clear, and lets go of what was picked" {
  tab = open_tab("/")
  type_letters(tab, "flo")
  tab.click("Clear")
  tab.click(bar(1))
  tab.click("Undo")
  expect bars(tab) == "FLO." and advice(tab) == "No route is dull yet. 1 tile to go."
  tab.press("ctrl+z")
  expect bars(tab) == "FL.."
}

test "keys that are pressed in a dialog don't place tiles" {
  tab = open_tab("/")
  tab.click("How to play")
  type_letters(tab, "f")
  tab.click("Back to the forest")
  expect bars(tab) == "...."
}

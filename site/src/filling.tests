import test_tabs { BrowserTab, css, open_tab, wait }
import ./player { Listener, advice, bar, bars, routes, turn_knobs, type_letters }
import ./speaker { Speaker }
import ./stored { draft_key }

with test_tabs, Speaker = Listener {}

const no_way = "There's no way to make every route a word. Change a letter or a track."

fn open_draft(letters: Str) -> BrowserTab {
  tab = open_tab("/#workshop")
  type_letters(tab, letters)
  tab
}

test "Fill prefers familiar words, falls back on listed ones, and is one step to undo" {
  (letters, filled) = each(("cd", "COG COT DOG DOT"), ("fy", "FEN FEW YEN YEW"))
  tab = open_draft(letters)
  tab.click("Fill")
  wait(1s)
  expect routes(tab).sorted().join(" ") == filled
  tab.click("Fill")
  wait(1s)
  expect advice(tab) == "Every route is a word already."
  tab.click("Undo")
  expect bars(tab) == "{letters.upper_ascii()}..."
}

test "if there's no way, Fill says so and changes nothing" {
  tab = open_draft("pz")
  expect tab.count(css(".dull, .broken")) == 0
  tab.click("Fill")
  wait(1s)
  expect advice(tab) == no_way and bars(tab) == "PZ..."
  tab.click("Undo")
  expect bars(tab) == "P...." and advice(tab) != no_way
}

test "Fill has no way for a draft with no tracks" {
  tab = open_draft("")
  turn_knobs(tab, "H-1L H-1R")
  tab.click("Fill")
  wait(1s)
  expect advice(tab) == no_way
}

test "a search shows that it's working, and can be stopped" {
  tab = open_draft("cd")
  tab.click("Fill")
  expect advice(tab) == "Looking for words…" and tab.count(css(".spinner")) == 1
  tab.click("Stop")
  wait(1s)
  expect bars(tab) == "CD..." and tab.is_visible("Fill") and tab.count(css(".spinner")) == 0
}

test "a change to the draft, or leaving, ends a search" {
  tab = open_draft("cd")
  tab.click("Fill")
  (way, expected) = each((0, "CDU.."), (1, "C...."), (2, "CD.."), (3, "CD..."))
  match way {
    0 => tab.press_in(bar(3), "u")
    1 => tab.click("Undo")
    2 => turn_knobs(tab, "2M-3R")
    else => {
      tab.click("Back to the forest")
      tab.back()
    }
  }

  wait(1s)
  expect bars(tab) == expected and tab.is_visible("Fill")
}

test "Fill's answer doesn't replace letters that another tab has put down meanwhile" {
  tab = open_draft("cd")
  tab.click("Fill")
  newer = `{"tracks":"10100110000101000000000000","letters":"cd.u........"}`
  tab.store(:local, draft_key, newer, is_heard: each(true, false))
  wait(1s)
  expect bars(tab) == "CDU.."
}

import test_tabs { BrowserTab, css, open_blank_tab, open_tab }
import ../player { Listener, bars, open_struck_words, strike, struck_words, tab_to, type_letters }
import ../speaker { Speaker }
import ../stored { progress_key, struck_key }

with test_tabs, Speaker = Listener {}

fn report(tab: BrowserTab) -> Text { tab.texts(css(".report")).join("") }

fn enter(tab: BrowserTab, text: Str) {
  tab.type("Word to strike", text)
  tab.press("enter")
}

test "words are struck, refused, kept over a reload and brought back" {
  tab = open_tab("/")
  open_struck_words(tab)
  expect tab.is_visible("No word is struck.")
  enter(tab, " Fatso ")
  expect report(tab) == "FATSO is struck." and tab.value("Word to strike") == ""
  enter(tab, "crap")
  expect struck_words(tab) == ["CRAP", "FATSO"] and bars(tab) == "...."
  saved = tab.stored(:local, struck_key)
  for (text, sentence) in [
    ("FATSO", "That word is struck already."),
    ("zzzz", "That isn't in the word list."),
    ("  ", "Type a word first."),
  ] {
    enter(tab, text)
    expect report(tab) == sentence and struck_words(tab) == ["CRAP", "FATSO"]
  }

  expect tab.stored(:local, struck_key) == saved and tab.stored(:local, progress_key) is none
  tab.reload()
  open_struck_words(tab)
  expect struck_words(tab) == ["CRAP", "FATSO"]
  tab.click("Bring back CRAP")
  expect struck_words(tab) == ["FATSO"] and report(tab) == "CRAP is back."
}

test "a slur can't be struck, since it isn't listed" {
  tab = open_tab("/")
  open_struck_words(tab)
  enter(tab, each("kraut", "chink", "ponce", "poncy"))
  expect report(tab) == "That isn't in the word list." and struck_words(tab) == []
}

// FATSO has two of the first puzzle's tiles.
test "words can be struck and brought back by keyboard alone, and no key there moves a tile" {
  tab = open_tab("/")
  type_letters(tab, "l")
  for target in ["Trail", "Struck words"] {
    tab_to(tab, css("button", text: target))
    tab.press("enter")
  }

  for word in ["Fatso", "crap"] {
    type_letters(tab, word)
    tab.press("enter")
  }

  expect struck_words(tab) == ["CRAP", "FATSO"]
  tab_to(tab, "Bring back CRAP")
  for key in ["f", "enter", "o", "ctrl+z"] { tab.press(key) }
  expect struck_words(tab) == ["FATSO"]
  tab_to(tab, "Bring back FATSO")
  for key in ["space", "g", "escape"] { tab.press(key) }
  expect tab.count(css("dialog")) == 0 and tab.is_focused("Trail") and bars(tab) == "L..."
}

test "words can be struck and brought back by touch, in a dialog that fits a phone" {
  set_time_limit(120s)
  (width, height) = each((390, 800), (320, 256))
  tab = open_blank_tab()
  tab.add_touch_screen()
  tab.resize(width, height)
  tab.visit("/")
  tab.tap("Trail")
  tab.tap("Struck words")
  for text in [" Fatso ", "crap", "FATSO", "z".repeat(200)] {
    tab.tap("Word to strike")
    tab.type("Word to strike", text)
    tab.tap("Strike")
  }

  expect struck_words(tab) == ["CRAP", "FATSO"] and not tab.overflows_horizontally(css("dialog"))
  for box in tab.bounding_boxes(css("dialog, dialog button, dialog input")) {
    expect box.x >= 0.0 and box.x + box.width <= F64(width) and min(box.width, box.height) >= 32.0
  }

  tab.tap("Bring back CRAP")
  expect struck_words(tab) == ["FATSO"]
  tab.tap("Close")
  expect tab.count(css("dialog")) == 0 and bars(tab) == "...."
}

// This also pins the format, which any later page has to read the same way.
test "a tab that has fallen behind keeps the words that another has struck" {
  tab = open_tab("/")
  strike(tab, "crap")
  tab.store(:local, struck_key, `{"words":["crap","pone"]}`, is_heard: false)
  strike(tab, "hoke")
  expect tab.stored(:local, struck_key) == `{"words":["crap","pone","hoke"]}`
}

test "words can be struck over a damaged list, or when nothing can be saved" {
  tab = open_tab("/")
  type_letters(tab, "fl")
  if each(true, false) { tab.store(:local, struck_key, "[3") } else { tab.set_storage_full(true) }
  strike(tab, "crap hoke")
  open_struck_words(tab)
  expect struck_words(tab) == ["CRAP", "HOKE"] and bars(tab) == "FL.."
}

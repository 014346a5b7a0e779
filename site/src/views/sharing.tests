import test_tabs { BrowserTab, css, open_tab, role }
import ../player { Listener, advice, bar, bars, heading, rack, routes, turn_knobs, type_letters }
import ../rules/sketches { pets_clue, pets_code, pets_name }
import ../speaker { Speaker }

with test_tabs, Speaker = Listener {}

fn open_pets() -> BrowserTab {
  tab = open_tab("/#workshop")
  type_letters(tab, "chatm")
  tab
}

// What the draft lacks, or "" if it has a link and can be played.
fn lack(tab: BrowserTab) -> Text {
  is_ready = tab.is_visible("It's ready to share.")
  for control in ["Link", "Copy link", "Play it"] { expect tab.is_visible(control) == is_ready }
  if is_ready { "" } else { tab.texts(css(".verdict")).join("") }
}

test "a draft's link shows its name and clue exactly, in a browser that has never seen the page" {
  tab = open_pets()
  tab.type("Name", pets_name)
  tab.type("Clue", pets_clue)
  expect routes(tab) == ["CAT", "CAM", "HAT", "HAM"]
  tab.click("Copy link")
  link = tab.value("Link")
  expect tab.copied() == link and link.ends_with("/#{pets_code()}")
  friend = open_tab("/#{link.cut('#').1 else ""}", browser: "friend")
  expect heading(friend) == ["From the workshop", pets_name, pets_clue]
  expect bars(friend) == "....." and rack(friend) == "ACHMT"
}

test "the maker can play their puzzle, and come back to the draft" {
  tab = open_pets()
  tab.click("Play it")
  expect heading(tab) == ["From the workshop", "A made puzzle"] and bars(tab) == "....."
  type_letters(tab, "hcamt")
  expect advice(tab) == "Every route rings!"
  if each(true, false) { tab.click("Make one") } else { tab.back() }
  expect bars(tab) == "CHATM"
  tab.click("Play it")
  expect bars(tab) == "HCAMT"
}

test "a sentence says what's lacking, until there are two routes that are both words" {
  tab = open_tab("/#workshop")
  expect lack(tab) == "To be shared, it needs a letter on every bar."
  type_letters(tab, "chatm")
  expect lack(tab) == ""
  tab.press_in(bar(1), "t")
  expect lack(tab) == "To be shared, every route has to be a listed word."
  tab.click("Undo")
  turn_knobs(tab, "H-1L")
  expect lack(tab) == ""
  turn_knobs(tab, "2M-3R")
  expect lack(tab) == "To be shared, it needs at least two routes."
}

test "a slur goes dull like any other unlisted word, and can't be shared" {
  tab = open_tab("/#workshop")
  turn_knobs(tab, "1L-2M 1R-2M 1L-2L 2L-3L 3L-4L 4L-5L 1R-2R 2R-3R")
  (letters, route) = each(
    ("korwalut", "K R A U T, dull from letter 4"),
    ("cbhuignk", "C H I N K, dull from letter 5"),
    ("pboungce", "P O N C E, dull from letter 4"),
    ("pboungcy", "P O N C Y, dull from letter 4"),
  )
  type_letters(tab, letters)
  expect tab.is_visible("Route 1: {route}") and tab.count(css(".route.word")) == 1
  expect lack(tab) == "To be shared, every route has to be a listed word."
}

test "a name or a clue can't be too long, and an emoji is one character" {
  tab = open_pets()
  (field, longest) = each(("Name", 24), ("Clue", 80))
  tab.paste(field, "🐈".repeat(longest))
  expect lack(tab) == "" and tab.is_visible("{longest} of {longest}")
  tab.press_in(field, "a")
  expect lack(tab)
    == "To be shared, it needs a {field.lower_ascii()} of {longest} characters or fewer."
}

test "the name and clue survive a reload, and Undo leaves them alone" {
  tab = open_pets()
  tab.type("Name", "Pets")
  tab.type("Clue", "Soft things")
  tab.press_in("Clue", "ctrl+z")
  expect bars(tab) == "CHATM"
  tab.type("Clue", "Soft things")
  tab.click("Undo")
  tab.reload()
  expect bars(tab) == "CHAT." and tab.value("Name") == "Pets" and tab.value("Clue") == "Soft things"
}

test "a draft can be made, shared and played when nothing can be saved" {
  tab = open_tab("/#workshop")
  tab.set_storage_full(true)
  type_letters(tab, "chatm")
  tab.type("Name", "Pets")
  tab.click("Play it")
  expect heading(tab)[1] == "Pets"
    and tab.count(role(:group, "Tiles")) == 1
    and rack(tab) == "ACHMT"
}

test "a link is still copied when nothing can be saved" {
  tab = open_pets()
  tab.set_storage_full(true)
  tab.click("Copy link")
  expect tab.copied() == tab.value("Link")
  tab.click("Back to the forest")
  tab.click("Trail")
  expect tab.texts(css(".made strong")) == ["A made puzzle"]
}

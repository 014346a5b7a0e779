import random
import test_tabs { BrowserTab, css, open_blank_tab, open_tab }
import ../player { Listener, bar, bars, heading, make_pets, open_puzzle, rack, type_letters }
import ../rules/sketches { code_of, crossing, pets_code, pets_name, sketch, two_chains }
import ../speaker { Speaker }
import ../stored { attempt_with, progress_key, shelf_key, shelf_save }

with test_tabs, Speaker = Listener {}

fn pair_code(letters: Str) -> Text { code_of(sketch(two_chains, letters), name: "Pair") }

// Each made puzzle's name, and then its solved mark or its count of routes.
fn listed(tab: BrowserTab) -> List<Text> { tab.texts(css(".made .clearing > :not(svg)")) }

fn remove_newest(tab: BrowserTab, answer: Str) {
  tab.click(css(".made li:first-child [aria-label^=Remove]"))
  tab.click(css(".confirm button", text: answer))
}

test "the map lists each made puzzle once, newest first, with its solved mark" {
  tab = open_tab("/#{pets_code()}")
  type_letters(tab, "hcamt")
  tab.visit("/#{pair_code("obwalt")}")
  tab.visit("/#{pets_code()}")
  expect bars(tab) == "HCAMT"
  tab.click("Trail")
  expect listed(tab) == ["Pair", "2 routes", pets_name, "♪ Solved"]
  expect tab.is_visible("0 of 12 solved")
  tab.click("Pair")
  expect rack(tab) == "ABLOTW"
}

test "a puzzle's link can be copied from the map" {
  tab = open_tab("/#{pets_code()}")
  tab.click("Trail")
  tab.click("Copy link to {pets_name}")
  expect tab.is_visible("Copied")
  expect tab.copied()?.starts_with("http") == true
    and tab.copied()?.ends_with("/#{pets_code()}") == true
}

test "other words under the same name are another puzzle, and removing it leaves the first" {
  tab = open_tab("/")
  type_letters(tab, "f")
  tab.visit("/#{pair_code("obwalt")}")
  type_letters(tab, "obwalt")
  tab.visit("/#{pair_code("ltawbo")}")
  expect bars(tab) == "......"
  type_letters(tab, "l")
  tab.click("Trail")
  remove_newest(tab, "Cancel")
  expect listed(tab) == ["Pair", "2 routes", "Pair", "♪ Solved"]
  remove_newest(tab, "Remove")
  expect listed(tab) == ["Pair", "♪ Solved"] and bars(tab) == "F..."
  tab.reload()
  expect heading(tab)[0] == "Puzzle 1"
  tab.click("Trail")
  tab.click("Pair, solved")
  expect bars(tab) == "OBWALT"
  tab.visit("/#{pair_code("ltawbo")}")
  expect bars(tab) == "......"
}

test "a puzzle that's removed in another tab comes back only if it's played again" {
  (playing, tidying) = (open_tab("/#{pets_code()}"), open_tab("/"))
  type_letters(playing, "ch")
  tidying.click("Trail")
  remove_newest(tidying, "Remove")
  expect listed(tidying) == [] and bars(playing) == "....."
  playing.click("Hint")
  expect listed(tidying) == [pets_name, "4 routes"]
}

test "a kept puzzle that no longer works costs no other progress" {
  broken = code_of(sketch(crossing, "thacm"))
  tab = open_blank_tab()
  tab.store(:local, progress_key, `{"last_opened":2,"attempts":[[2,{"letters":"b...."}]]}`)
  kept = shelf_save(broken, [
    (broken, attempt_with("t....")),
    ("nonsense", "7"),
    (pets_code(), `{"letters":"chatm","was_solved":true}`),
    (pair_code("obwalt"), `{"letters":[3]}`),
  ])
  tab.store(:local, shelf_key, kept)
  tab.visit("/")
  expect bars(tab) == "B...."
  tab.click("Trail")
  expect listed(tab) == ["Pair", "2 routes", pets_name, "♪ Solved"]
  tab.click("Pair")
  type_letters(tab, "o")
  tab.reload()
  expect bars(tab) == "O....."
  tab.visit("/#{pets_code()}")
  expect bars(tab) == "CHATM"
}

test "a puzzle whose link is copied in the workshop is kept, and isn't opened" {
  tab = open_puzzle(3)
  make_pets(tab)
  for _ in 0..2 { tab.click(css(".copy")) }
  expect tab.is_visible("Copied") and tab.is_visible("The Workshop")
  tab.click("Clear")
  tab.click("Back to the forest")
  if each(true, false) { tab.reload() }
  expect heading(tab)[0] == "Puzzle 3"
  tab.click("Trail")
  expect listed(tab) == ["Pets", "4 routes"]
  tab.click("Pets")
  expect bars(tab) == "....." and rack(tab) == "CDGOT"
}

test "copying a kept puzzle's link leaves it its place and its progress" {
  tab = open_tab("/")
  make_pets(tab)
  tab.click("Play it")
  type_letters(tab, "dcotg")
  tab.click("Make one")
  for name in ["Pets 2", "Pets"] {
    tab.type("Name", name)
    tab.click("Copy link")
  }

  tab.click("Back to the forest")
  if each(true, false) { tab.reload() }
  expect heading(tab) == ["From the workshop · solved", "Pets"] and bars(tab) == "DCOTG"
  tab.click("Trail")
  expect listed(tab) == ["Pets 2", "4 routes", "Pets", "♪ Solved"]
}

const names = ["Ash", "Elm", "Oak"]

// Leaves the tab in the workshop, with the draft under this name.
fn name_draft(tab: BrowserTab, name: Str) {
  tab.click("Trail")
  tab.click("Workshop")
  tab.type("Name", name)
}

// Each puzzle here has an A, which is the only tile that's moved.
fn board_with_a(at: Int?) -> Text {
  List.filled_by(5, other => if other == at { "A" } else { "." }).join("")
}

// `kept` has the bar of each made puzzle's A, oldest first, and `latest` is what a reload opens.
test "in two tabs, the map keeps all that's shared or played, and a copy disturbs no puzzle" {
  set_time_limit(120s)
  numbered: Text = "River Landing"
  tabs = [open_puzzle(3), open_tab("/#workshop")]
  type_letters(tabs[1], "chatm")
  tabs[1].click("Back to the forest")
  var kept = Map<Text, Int?>(), numbered_a: Int? = none
  var opened = [numbered, numbered], latest = numbered
  var rng = random.new(each(1..=3))
  for _ in 0..25 {
    (side, name) = (rng.below(2), names[rng.below(names.size)])
    tab = tabs[side]
    match rng.below(8) {
      0..=2 => {
        could_undo = tabs.map(it => it.is_enabled("Undo"))
        name_draft(tab, name)
        tab.click(css(".copy"))
        tab.click("Back to the forest")
        expect tabs.map(it => it.is_enabled("Undo")) == could_undo
        if not kept.has(name) { kept[name] = none }
      }
      3 => {
        name_draft(tab, name)
        tab.click("Play it")
        if not kept.has(name) { kept[name] = none }
        opened[side] = name
        latest = name
      }
      4 | 5 => {
        at = rng.below(5)
        tab.press_in(bar(at + 1), "a")
        if opened[side] == numbered { numbered_a = at } else { kept[opened[side]] = at }
        latest = opened[side]
      }
      6 => if kept.has(name) {
        tab.click("Trail")
        tab.click("Remove {name}")
        tab.click(css(".confirm button", text: "Remove"))
        tab.click("Close")
        kept.retain((other, _) => other != name)
        if latest == name or opened[side] == name { latest = numbered }
        if opened[side] == name { opened[side] = numbered }
      }
      else => {
        tab.reload()
        opened[side] = latest
      }
    }

    for at, shown in tabs {
      tile_at = if opened[at] == numbered { numbered_a } else { kept.get(opened[at]) else none }
      expect heading(shown)[1] == opened[at] and bars(shown) == board_with_a(tile_at)
    }

    tabs[1 - side].click("Trail")
    expect tabs[1 - side].texts(css(".made strong")) == kept.keys().reversed()
    tabs[1 - side].click("Close")
  }
}

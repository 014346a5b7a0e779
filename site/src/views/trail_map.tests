import test_tabs { BrowserTab, css, open_blank_tab, open_tab, wait }
import ../player { Listener, bars, heading, open_puzzle, rack, save_key, shelf_key, type_letters }
import ../rules/sketches { code_of, crossing, pets_code, pets_name, sketch, two_chains }
import ../speaker { Speaker }

with test_tabs, Speaker = Listener {}

fn pair_code(letters: Str) -> Text { code_of(sketch(two_chains, letters), name: "Pair") }

// Each made puzzle's name, and then its solved mark or its count of routes.
fn listed(tab: BrowserTab) -> List<Text> { tab.texts(css(".made .clearing > :not(svg)")) }

fn remove_newest(tab: BrowserTab, answer: Str) {
  tab.click(css(".made li:first-child [aria-label^=Remove]"))
  tab.click(css(".confirm button", text: answer))
}

test "the map lists each made puzzle once, newest first, with its solved mark" {
  tab = open_tab("/#{pets_code()}")
  type_letters(tab, "hcamt")
  tab.visit("/#{pair_code("obwalt")}")
  tab.visit("/#{pets_code()}")
  expect bars(tab) == "HCAMT"
  tab.click("Trail")
  expect listed(tab) == ["Pair", "2 routes", pets_name, "♪ Solved"]
  expect tab.is_visible("0 of 12 solved")
  tab.click("Pair")
  expect rack(tab) == "ABLOTW"
}

test "a puzzle's link can be copied from the map" {
  tab = open_tab("/#{pets_code()}")
  tab.click("Trail")
  tab.click("Copy link to {pets_name}")
  expect tab.is_visible("Copied")
  expect tab.copied()?.starts_with("http") == true
    and tab.copied()?.ends_with("/#{pets_code()}") == true
}

test "other words under the same name are another puzzle, and removing it leaves the first" {
  tab = open_tab("/")
  type_letters(tab, "f")
  tab.visit("/#{pair_code("obwalt")}")
  type_letters(tab, "obwalt")
  tab.visit("/#{pair_code("ltawbo")}")
  expect bars(tab) == "......"
  type_letters(tab, "l")
  tab.click("Trail")
  remove_newest(tab, "Cancel")
  expect listed(tab) == ["Pair", "2 routes", "Pair", "♪ Solved"]
  remove_newest(tab, "Remove")
  expect listed(tab) == ["Pair", "♪ Solved"] and bars(tab) == "F..."
  tab.reload()
  expect heading(tab)[0] == "Puzzle 1"
  tab.click("Trail")
  tab.click("Pair, solved")
  expect bars(tab) == "OBWALT"
  tab.visit("/#{pair_code("ltawbo")}")
  expect bars(tab) == "......"
}

test "a puzzle that's removed in another tab comes back only if it's played again" {
  (playing, tidying) = (open_tab("/#{pets_code()}"), open_tab("/"))
  type_letters(playing, "ch")
  tidying.click("Trail")
  remove_newest(tidying, "Remove")
  expect listed(tidying) == [] and bars(playing) == "....."
  playing.click("Hint")
  expect listed(tidying) == [pets_name, "4 routes"]
}

test "a kept puzzle that no longer works costs no other progress" {
  broken = code_of(sketch(crossing, "thacm"))
  tab = open_blank_tab()
  tab.store(:local, save_key, `{"last_opened":2,"attempts":[[2,{"letters":"b...."}]]}`)
  attempts = [
    (Text(broken), `{"letters":"t...."}`),
    (Text("nonsense"), "7"),
    (pets_code(), `{"letters":"chatm","was_solved":true}`),
    (pair_code("obwalt"), `{"letters":[3]}`),
  ].map(((code, attempt)) => "\"{code}\":{attempt}")
  tab.store(
    :local,
    shelf_key,
    "\{\"last_opened\":\"{broken}\",\"attempts\":\{{attempts.join(",")}}}",
  )
  tab.visit("/")
  expect bars(tab) == "B...."
  tab.click("Trail")
  expect listed(tab) == ["Pair", "2 routes", pets_name, "♪ Solved"]
  tab.click("Pair")
  type_letters(tab, "o")
  tab.reload()
  expect bars(tab) == "O....."
  tab.visit("/#{pets_code()}")
  expect bars(tab) == "CHATM"
}

// Goes from a puzzle to the workshop, and makes Pets from the first draft.
fn make_pets(tab: BrowserTab) {
  tab.click("Trail")
  tab.click("Workshop")
  type_letters(tab, "cd")
  tab.click("Fill")
  wait(1s)
  tab.type("Name", "Pets")
}

test "a puzzle whose link is copied in the workshop is kept, and isn't opened" {
  tab = open_puzzle(3)
  make_pets(tab)
  for _ in 0..2 { tab.click(css(".copy")) }
  expect tab.is_visible("Copied") and tab.is_visible("The Workshop")
  tab.click("Clear")
  tab.click("Back to the forest")
  if each(true, false) { tab.reload() }
  expect heading(tab)[0] == "Puzzle 3"
  tab.click("Trail")
  expect listed(tab) == ["Pets", "4 routes"]
  tab.click("Pets")
  expect bars(tab) == "....." and rack(tab) == "CDGOT"
}

test "copying a kept puzzle's link leaves it its place and its progress" {
  tab = open_tab("/")
  make_pets(tab)
  tab.click("Play it")
  type_letters(tab, "dcotg")
  tab.click("Make one")
  for name in ["Pets 2", "Pets"] {
    tab.type("Name", name)
    tab.click("Copy link")
  }

  tab.click("Back to the forest")
  if each(true, false) { tab.reload() }
  expect heading(tab) == ["From the workshop · solved", "Pets"] and bars(tab) == "DCOTG"
  tab.click("Trail")
  expect listed(tab) == ["Pets 2", "4 routes", "Pets", "♪ Solved"]
}

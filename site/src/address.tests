import test_tabs { css, open_blank_tab, open_tab, wait }
import ./player {
  Listener, advice, bar, bar_sounds, bars, heading, hints_to_solve, open_struck_words, open_with,
  rack, routes, struck_words, type_letters,
}
import ./rules/sketches {
  code_of, crossing, owl_and_crane, pets_clue, pets_code, pets_name, sketch, two_chains,
}
import ./speaker { Speaker }
import ./stored { attempt_with, progress_key, shelf_key, shelf_save, struck_key }

with test_tabs, Speaker = Listener {}

const bad_link = "That link is cut short or damaged, so here's your usual puzzle."

const old_save: Text =
  `{"last_opened":2,"attempts":[[1,{"letters":"flog","was_solved":true}],[2,{"letters":"b...."}]]}`

test "a link opens its puzzle in a new browser, where any listed words solve it" {
  tab = open_tab("/#{pets_code()}")
  expect heading(tab) == ["From the workshop", pets_name, pets_clue]
  expect bars(tab) == "....." and rack(tab) == "ACHMT"
  expect tab.is_disabled("Previous puzzle") and tab.is_disabled("Next puzzle")
  type_letters(tab, "hcamt")
  expect advice(tab) == "Every route rings!" and heading(tab)[0] == "From the workshop · solved"
  tab.click("Undo")
  tab.reload()
  expect bars(tab) == "HCAM." and heading(tab)[0] == "From the workshop · solved"
  expect bars(open_tab("/#{pets_code()}")) == "HCAM."
  tab.click("Trail")
  expect tab.is_visible("0 of 12 solved")
  tab.click("River Landing")
  tab.reload()
  expect heading(tab)[0] == "Puzzle 3"
}

test "a link that's pasted into an open page takes over from its dialog and its balls" {
  tab = open_tab("/")
  type_letters(tab, "flog")
  tab.click("How to play")
  tab.visit("/#{pets_code()}")
  expect rack(tab) == "ACHMT" and tab.count(css("dialog, .rolling")) == 0
  expect tab.is_disabled("Undo") and tab.address() == "/"
}

test "a bad link gets a sentence and the usual puzzle, and nothing is kept" {
  whole = pets_code()
  code = each(
    Text(whole[..whole.size - 1]),
    Text(whole[..whole.size - 5]),
    Text(whole[..whole.size - 10]),
    Text(whole[..1]),
    code_of(sketch(crossing, "thacm")),
    Text("%E0%A4%A"),
  )
  tab = open_blank_tab()
  tab.store(:local, progress_key, old_save)
  tab.visit("/#{code}")
  expect advice(tab) == bad_link and heading(tab)[0] == "Puzzle 2" and bars(tab) == "B...."
  expect tab.stored(:local, progress_key) == old_save and tab.stored(:local, shelf_key) is none
  tab.click("Trail")
  expect tab.count(css(".made li")) == 0
  tab.reload()
  expect advice(tab) != bad_link
}

// The workshop shared this puzzle of KRAUT and OWL while both were listed.
const slur_code: Text =
  "0J0utFsiMTAxMTAwMDAxMDEwMDAxMDEwMDAwMDEwMDAiLCJrb3Iud2FsdS4udC4iLCJBIG1hZGUgcHV6emxlIiwiIl0"

test "a link whose maker used a slur is a bad link" {
  tab = open_tab("/#{slur_code}")
  expect advice(tab) == bad_link and heading(tab)[0] == "Puzzle 1"
}

test "a slur that was kept in a puzzle or struck is left out, and the rest stays" {
  tab = open_blank_tab()
  kept = shelf_save(slur_code, [(pets_code(), attempt_with("ch...")), (slur_code, `{}`)])
  tab.store(:local, shelf_key, kept)
  tab.store(:local, struck_key, `{"words":["chink","hoke"]}`)
  tab.visit("/")
  expect heading(tab)[0] == "Puzzle 1"
  tab.click("Trail")
  expect tab.texts(css(".made strong")) == [pets_name]
  tab.click(pets_name)
  expect bars(tab) == "CH..."
  open_struck_words(tab)
  expect struck_words(tab) == ["HOKE"]
}

test "playing a made puzzle leaves an old save just as it was" {
  tab = open_with(old_save)
  tab.visit("/#{pets_code()}")
  type_letters(tab, "chatm")
  expect advice(tab) == "Every route rings!" and tab.stored(:local, progress_key) == old_save
  tab.click("Trail")
  expect tab.is_visible("First Light, solved")
  tab.click("The Crossing")
  expect bars(tab) == "B...."
}

test "hints alone lead to the maker's words, though others would do" {
  (letters, made) = each(("obwalt", "BAT OWL"), ("ltawbo", "LAB TWO"))
  tab = open_tab("/#{code_of(sketch(two_chains, letters))}")
  expect hints_to_solve(tab) == 6 and routes(tab).sorted().join(" ") == made
}

test "a round rings OWL, CRANE and CANE in turn, with a note for each letter" {
  tab = open_tab("/#{code_of(sketch(owl_and_crane, "ocwrlane"))}")
  tab.set_frame_rate(20)
  type_letters(tab, "ocwrlane")
  wait(100ms)
  for (word, notes) in [("OWL", 3), ("CRANE", 8), ("CANE", 12)] {
    wait(360ms * 6)
    expect bar_sounds().size == notes and bar_sounds().all(sound => sound is :ring(_))
    expect tab.texts(css(".caption")) == [word]
  }
}

test "two tabs share a made puzzle's tiles, and leave another's alone" {
  other_code = code_of(sketch(two_chains, "obwalt"))
  (first, second) = (open_tab("/#{pets_code()}"), open_tab("/#{pets_code()}"))
  third = open_tab("/#{other_code}")
  type_letters(first, "c")
  type_letters(third, "o")
  second.press_in(bar(2), "h")
  expect bars(first) == "CH..." and first.is_disabled("Undo") and bars(third) == "O....."
  expect bars(open_tab("/")) == "CH..." and bars(open_tab("/#{other_code}")) == "O....."
}

test "a made puzzle can be played when nothing can be saved" {
  tab = open_blank_tab()
  tab.set_storage_full(true)
  tab.visit("/#{pets_code()}")
  type_letters(tab, "chatm")
  expect advice(tab) == "Every route rings!"
}

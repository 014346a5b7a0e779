// What the page tests share: how a player makes moves, and reads the page.
import test_tabs { BrowserTab, css, open_blank_tab, role, wait }
import ./rules/grid
import ./rules/music { Sound }
import ./rules/sketches
import ./speaker { Delay, Speaker }
import ./stored { attempt_with, progress_key, progress_save }

// This takes the real speaker's place, so that a test can read back what was played.
pub data Listener {}

pub Listener is Speaker {
  fn play(self, _sound: Sound, _delay: Delay, _volume: F64, _pan: F64) {}

  fn set_muted(self, _is_muted: Bool) {}
}

// The volume tells what a sound was for.
pub fn sounds_at(volume: F64) -> List<Sound> {
  Speaker.play.calls.filter(call => call.args.volume == volume).map(call => call.args.sound)
}

// What the balls have played on the bars, which nothing else does at full volume.
pub fn bar_sounds() -> List<Sound> { sounds_at(1.0) }

pub fn open_with(saved: Str) -> BrowserTab {
  tab = open_blank_tab()
  tab.store(:local, progress_key, saved)
  tab.visit("/")
  tab
}

// Opens a puzzle with these letters on its bars, as in "f.o.".
pub fn open_puzzle(number: Int, letters: Str = "") -> BrowserTab {
  open_with(progress_save([(number, attempt_with(letters))], last_opened: number))
}

// Bars are numbered from 1, in reading order.
pub fn bar(number: Int) -> Text { css("#bar-{number}") }

pub fn type_letters(tab: BrowserTab, letters: Str) {
  for letter in letters.chars { tab.press("{letter}") }
}

// Presses Tab until the target has the focus.
pub fn tab_to(tab: BrowserTab, target: Str, within: Int = 40) {
  for _ in 0..within {
    if tab.is_focused(target) { return }
    tab.press("tab")
  }

  panic("Tab never reaches {target}")
}

// The letters on the bars, in order, with a dot for a bare one.
pub fn bars(tab: BrowserTab) -> Text {
  List
    .filled_by(tab.count(css(".bar")), at => {
      tab.texts(css("#bar-{at + 1} .tile")).first() else "."
    })
    .join("")
}

pub fn rack(tab: BrowserTab) -> Text { tab.texts(css(".slot .tile")).join("") }

pub fn routes(tab: BrowserTab) -> List<Text> {
  tab.texts(css(".route")).map(text => text.replace(" ", "").replace("·", "."))
}

pub fn advice(tab: BrowserTab) -> Text { tab.texts(role(:status)).join("") }

// Presses Hint until every route rings, and returns how many presses that took. It allows one for
// each bar.
pub fn hints_to_solve(tab: BrowserTab) -> Int {
  limit = tab.count(css(".bar"))
  var presses = 0
  while presses < limit and tab.is_enabled("Hint") {
    tab.click("Hint")
    presses += 1
  }

  expect advice(tab) == "Every route rings!"
  presses
}

// The line above the puzzle's name, the name, and any clue.
pub fn heading(tab: BrowserTab) -> List<Text> { tab.texts(css("hgroup > *, .clue")) }

// Tracks are named as in rules/sketches.tests, such as "H-1L".
pub fn knob(name: Str) -> Text {
  track = grid.tracks[sketches.track_named(name)]
  "Track from {grid.name(track.from)} to {grid.name(track.to)}"
}

pub fn turn_knobs(tab: BrowserTab, names: Str) {
  for name in names.words() { tab.click(knob(name)) }
}

pub fn tracks_on(tab: BrowserTab) -> Text {
  sketches.track_names
    .filter(name => tab.count(css("[aria-label='{knob(name)}'][aria-checked=true]")) == 1)
    .join(" ")
}

pub fn open_struck_words(tab: BrowserTab) {
  tab.click("Trail")
  tab.click("Struck words")
}

pub fn struck_words(tab: BrowserTab) -> List<Text> { tab.texts(css(".struck li b")) }

// Strikes each of these words, and goes back to the puzzle.
pub fn strike(tab: BrowserTab, words: Str) {
  open_struck_words(tab)
  for word in words.words() {
    tab.type("Word to strike", word)
    tab.click("Strike")
  }

  tab.click("Close")
}

pub fn bring_back(tab: BrowserTab, word: Str) {
  open_struck_words(tab)
  tab.click("Bring back {word}")
  tab.click("Close")
}

// Goes from a puzzle to the workshop, and makes Pets, which is the first draft with CDOGT on it.
pub fn make_pets(tab: BrowserTab) {
  tab.click("Trail")
  tab.click("Workshop")
  type_letters(tab, "cd")
  tab.click("Fill")
  wait(1s)
  tab.type("Name", "Pets")
}

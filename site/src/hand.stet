// Turns taps and keys into moves. A move takes two taps, on a tile and a bar in either order.
import ./game
import ./rolling
import ./rules/grid { TrackNumber }
import ./rules/layout
import ./rules/levels { Level, Number }
import ./rules/words { Letter }
import ./saves
import ./scene { Arrangement }
import ./workshop

// A bar is only picked while it's bare. Otherwise it's the tile on it that's picked.
pub type Pick = tile(Letter) | bar(Int)

pub var picked: Pick? = none

// Something to tell the player, for as long as the bars and routes stay as they were.
data Remark { text: Text, about: Arrangement }

var last_remark: Remark? = none

pub live remark: Text? = if @last_remark?.about == scene.arrangement {
  @last_remark?.text
} else {
  none
}

pub fn say(text: Str) { @last_remark = Remark { text, about: scene.arrangement } }

// What was picked may not be there after any change, whoever made it.
task forget_pick {
  restart on scene.arrangement

  @picked = none
  if @remark is none { @last_remark = none }
}

pub fn let_go() {
  @picked = none
  @last_remark = none
}

pub fn visit(level: Level) {
  rolling.stop()
  let_go()
  game.open(level)
}

pub fn walk_to(number: Number) { visit(levels.level(number)) }

pub fn remove_puzzle(code: Str) {
  if game.level.id == :made(code) { visit(saves.last_numbered()) }
  saves.remove_from_map(code)
}

pub fn flip(track: TrackNumber) {
  if workshop.flip(track) { return }
  let_go()
  say("Two tracks already leave {grid.name(grid.tracks[track].from)}. Turn one of them off first.")
}

pub fn ask_owl() {
  hint = game.draw_hint() else return
  scene.place(hint.tile, hint.bar)
  row = game.staircase.bars[hint.bar].row
  if not game.is_solved { say("The owl puts {words.capital(hint.tile)} in row {row}.") }
}

fn toggle(pick: Pick) {
  was_picked = @picked == pick
  let_go()
  if was_picked { return }
  @picked = pick
  if pick is :tile(tile) { scene.chime(tile) }
}

pub fn tap_bar(bar: Int) {
  match (@picked, scene.letters[bar]) {
    (some(:tile(tile)), on_bar) if on_bar != tile => scene.place(tile, bar)
    (some(:bar(bare)), some(tile)) => scene.place(tile, bare)
    (_, some(tile)) => toggle(:tile(tile))
    (_, none) => toggle(:bar(bar))
  }
}

pub fn tap_slot(tile: Letter) {
  match (scene.bar_recalled_from(tile), picked_bar()) {
    (some(bar), _) => scene.take_off(bar)
    (_, some(bar)) if @picked != :tile(tile) => scene.place(tile, bar)
    else => toggle(:tile(tile))
  }
}

pub fn tap_eraser() {
  bar = picked_bar()
  let_go()
  if bar is some(chosen) { scene.take_off(chosen) } else { say("First choose a bar to rub out.") }
}

fn picked_bar() -> Int? {
  match try @picked {
    :bar(bar) => bar
    :tile(tile) => scene.bar_of(tile)
  }
}

pub fn bar_id(bar: Int) -> HtmlName { "bar-{bar + 1}" }

// Handles a key that was pressed on this bar, or away from the bars if that's none.
pub fn press(event: KeyEvent, focused: Int?) {
  if event.alt { return }
  if event.ctrl or event.meta {
    if event.shift or letter_of(event.key) != 'z' { return }
    scene.take_back()
  } else if letter_of(event.key) is some(letter) {
    if not event.repeat { type_letter(letter, focused) }
  } else {
    bar = focused else return
    if not press_on_bar(event.key, bar) { return }
  }

  event.prevent_default()
  event.stop_propagation()
}

// Returns false if the key means nothing to a bar.
fn press_on_bar(key: Str, bar: Int) -> Bool {
  match key {
    "Enter" | " " => tap_bar(bar)
    "Delete" => scene.take_off(bar)
    "Backspace" => rub_out(bar)
    "ArrowLeft" => focus(max(bar - 1, 0))
    "ArrowRight" => focus(min(bar + 1, scene.letters.size - 1))
    "ArrowUp" => focus_next_row(bar, -1)
    "ArrowDown" => focus_next_row(bar, 1)
    else => return false
  }

  true
}

fn focus(bar: Int) { Window.focus(bar_id(bar)) }

fn focus_next_row(bar: Int, direction: Int) {
  staircase = scene.staircase else panic("a bar is on a staircase")
  focus(layout.nearest_in_next_row(staircase, bar, direction))
}

fn letter_of(key: Str) -> Letter? {
  [letter] = key.lower_ascii().into_bytes() else return none
  if letter is 'a'..='z' { letter } else { none }
}

// As in a crossword, typing fills a bar and moves on to the next bare one.
fn type_letter(letter: Letter, focused: Int?) {
  if not scene.tiles.has(letter) {
    say("This puzzle has no {words.capital(letter)} tile.")
    return
  }

  bar = focused else picked_bar() else scene.next_bare(0) else return
  let_go()
  scene.place(letter, bar)
  focus(scene.next_bare(bar) else bar)
}

// On a bare bar, Backspace goes back to the one before, even if typing had skipped over that one.
fn rub_out(bar: Int) {
  target = if scene.letters[bar] is none { max(bar - 1, 0) } else { bar }
  scene.take_off(target)
  focus(target)
}

// The maker's draft, every change that they can make to it, and what's saved.
import json { Json }
import router
import storage
import extra/undo
import ./rules/draft { Draft }
import ./rules/grid { TrackNumber }
import ./rules/words { Letter }

data Work { tracks: Text = "", letters: Text = "", name: Text = "", clue: Text = "" }
Work is Json

live work = storage.slot("forest-xylophone-draft", Work {}, on.outside_change: catch_up())

// Tabs share the draft, as they share a puzzle's tiles.
pub var draft = saved_draft()
var history = undo.History<Draft>.new()

// It has an address, so that a reload stays in it and Back leaves it.
pub live is_open = router.fragment() == "workshop"
pub live is_bare = @draft.letters.all(letter => letter is none)
pub live name = @work.value.name
pub live clue = @work.value.clue
pub live can_undo = @history.can_undo()

// The place of each bar.
pub live places = @draft.bars()

pub fn enter() { router.push("/#workshop") }

pub fn leave() { router.push("/") }

fn saved_draft() -> Draft {
  Draft.restored(@work.value.tracks, @work.value.letters) else Draft.first()
}

// Takes in what another tab has done to the draft. Undo would erase that, so it starts over.
fn catch_up() {
  @work.read_again()
  if saved_draft() == @draft { return }
  @draft = saved_draft()
  @history.clear()
}

fn save() {
  (tracks, letters) = (@draft.saved_tracks(), @draft.saved_letters())
  @work.change(it => it = Work { ..it, tracks, letters })
}

fn change(make_change: fn(edit Draft)) {
  catch_up()
  @history.change(edit @draft, make_change)
  save()
}

// Returns false if the track is refused, since two others leave the same spot.
pub fn flip(number: TrackNumber) -> Bool {
  was_on = @draft.is_on[number]
  change(it => if was_on { it.turn_off(number) } else { _ = it.turn_on(number) })
  @draft.is_on[number] != was_on or not @draft.reaches(grid.tracks[number].from)
}

// Another tab may just have taken this bar away.
pub fn place(letter: Letter, bar: Int) {
  target = @places[bar]
  change(it => if it.reaches(target) { it.place(letter, target) })
}

pub fn take_off(bar: Int) {
  target = @places[bar]
  change(it => it.take_off(target))
}

// Takes Fill's answer as one step, unless the draft has changed since it was asked.
pub fn adopt(asked: Draft, filled: Draft) {
  change(it => if it == asked { it = copy filled })
}

pub fn clear() {
  change(it => {
    for target in it.bars() { it.take_off(target) }
  })
}

pub fn set_name(text: Str) { @work.change(it => it.name = text) }

pub fn set_clue(text: Str) { @work.change(it => it.clue = text) }

pub fn take_back() {
  catch_up()
  if @history.undo(edit @draft) { save() }
}

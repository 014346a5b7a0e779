// The words that the player has struck out, which are saved apart from all progress.
import storage
import ./rules/levels
import ./rules/struck { Struck }
import ./rules/vocabulary { Vocabulary }
import ./saves

live saved = storage.slot("forest-xylophone-struck", Struck {})

pub live struck = @saved.value

pub fn read_again() { @saved.read_again() }

// Returns the word as the list spells it.
pub fn strike(typed: Str) -> Text {
  word = @saved.change(it => it.strike(typed))
  mark_newly_solved()
  word
}

pub fn bring_back(word: Str) {
  @saved.change(it => it.bring_back(word))
  mark_newly_solved()
}

// When a word comes to count, any saved puzzle may be solved with no move. Even a strike can do
// that, by leaving a puzzle in need of a word that was struck before.
fn mark_newly_solved() {
  saves.read_again()
  for id in saves.attempted() {
    // Growing a puzzle takes time, and few are both full and unmarked.
    attempt = saves.attempt_at(id)
    if attempt.was_solved or not attempt.is_full() { continue }
    level = levels.from_id(id) else continue
    if saves.board_of(level).is_solved(Vocabulary(level.puzzle, @struck).words) {
      saves.record(id, :came_right)
    }
  }
}

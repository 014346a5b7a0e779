// What's saved of one puzzle, whether it's numbered or made.
import json { Json }

// `letters` and `hints` are saved boards. `was_solved` stays true if the tiles are moved afterward.
pub data Attempt { letters: Text = "", hints: Text = "", was_solved: Bool = false }
pub Attempt is Json

// Something that has happened to a puzzle, and has to be saved.
pub type Event =
  | opened
  | played(Attempt)
  // A word has come to count, and so the tiles solve it with no move.
  | came_right

// Whether a reload should now come back to this puzzle.
pub fn Event.is_visit(self) -> Bool { self != :came_right }

pub fn Attempt.after(self, event: Event) -> Attempt {
  // Nothing takes a solved mark away, and only playing changes the tiles or the hints.
  claim if @was_solved or event == :came_right { result.was_solved }
  claim if event is :played(latest) {
    result.letters == latest.letters and result.hints == latest.hints
  } else {
    result.letters == @letters and result.hints == @hints
  }

  match event {
    :opened => self
    :played(latest) => Attempt { ..latest, was_solved: latest.was_solved or @was_solved }
    :came_right => Attempt { ..self, was_solved: true }
  }
}

// Whether every bar has a tile.
pub fn Attempt.is_full(self) -> Bool { not @letters.is_empty() and not @letters.has('.') }

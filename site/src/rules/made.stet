// A puzzle from the workshop, and what a draft needs before it can be one.
import unicode
import ./draft { Draft }
import ./link
import ./puzzle { Puzzle }

pub const longest_name = 24
pub const longest_clue = 80
pub const default_name = "A made puzzle"

pub type Made {
  pub readonly draft: Draft,
  pub readonly name: Text,
  pub readonly clue: Text,
  pub readonly puzzle: Puzzle,
}
  claim @puzzle.routes.size >= 2
  claim is_line(@name, longest_name) and not is_blank(@name) and is_line(@clue, longest_clue)

// Why a draft can't be shared. Text with a line break counts as too long, since it's over one line.
pub type Flaw = too_few_routes | bare_bar | unlisted_word | long_name | long_clue

// Unlike Str's own, this knows every kind of space.
pub fn is_blank(text: Str) -> Bool { unicode.trim(text).is_empty() }

// Whether a field of one line could hold this.
fn is_line(text: Str, longest: Int) -> Bool {
  text.char_count() <= longest and not text.has('\n') and not text.has('\r')
}

// This is the only way to make one, whether from the workshop or from a link.
pub fn Made.of(draft: Draft, name: Str, clue: Str) -> Made fails Flaw {
  claim if succeeds {
    result.draft == draft
      and result.name == (if is_blank(name) { default_name } else { name })
      and result.clue == clue
  }

  // It has the draft's staircase, and the maker's letters are its answer.
  claim if succeeds {
    draft.staircase() == result.puzzle.staircase
      and draft.on_bars() == result.puzzle.answer.map(letter => some(letter))
  }

  staircase = draft.staircase() else fail Flaw.too_few_routes
  if staircase.routes().size < 2 { fail Flaw.too_few_routes }
  on_bars = draft.on_bars()
  if on_bars.has(none) { fail Flaw.bare_bar }
  answer = on_bars.map(letter => letter else panic("no bar is bare"))
  puzzle = Puzzle.of(staircase, answer) else fail Flaw.unlisted_word
  title = if is_blank(name) { default_name } else { name }
  if not is_line(title, longest_name) { fail Flaw.long_name }
  if not is_line(clue, longest_clue) { fail Flaw.long_clue }
  Made { draft, name: title, clue, puzzle }
}

// Two puzzles are the same exactly when their codes are.
pub fn Made.code(self) -> Text {
  link.write((@draft.saved_tracks(), @draft.saved_letters(), @name, @clue))
}

// Returns none unless the workshop could have shared this code.
pub fn Made.from_code(code: Str) -> Made? {
  claim if result is some(made) { made.code() == code }

  (tracks, letters, name, clue) = try link.read(code)
  made = Made.of(try Draft.restored(tracks, letters), name, clue) catch _ { return none }
  if made.code() == code { made } else { none }
}

// A link opens just the puzzle that was made.
pub proof fn opens_as_it_was_made(maker: Draft, name: Str, clue: Str) {
  claim if Made.of(maker, name, clue) returns made {
    if made.code() returns code {
      if Made.from_code(code) returns opened { opened == made }
    }
  }

  if Made.of(maker, name, clue) returns made {
    if maker.saved_tracks() returns tracks {
      if maker.saved_letters() returns letters {
        link.reads_back((tracks, letters, made.name, made.clue))
      }
    }
  }

  draft.survives_saving(maker)
}

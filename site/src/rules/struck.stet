// The words that a player has struck out of the list.
import json { Json }
import unicode
import ./words

pub data Struck { words: Set<Text> = Set() }
pub Struck is Json

pub type Refusal = not_listed | already_struck

// Returns the word as the list spells it.
pub fn Struck.strike(edit self, typed: Str) -> Text fails Refusal {
  spec meant = unicode.trim(typed).lower_ascii()
  claim succeeds == (words.listed.has(meant) and not (old @words).has(meant))
  claim if fails { identical(self, old self) } else { result == meant }
  claim if succeeds {
    every other: Text {
      @words.has(other) == (other == result or (old @words).has(other))
    }
  }

  word = unicode.trim(typed).lower_ascii()
  if not words.listed.has(word) { fail Refusal.not_listed }
  if not @words.add(word) { fail Refusal.already_struck }
  word
}

pub fn Struck.bring_back(edit self, word: Str) {
  claim every other: Text {
    @words.has(other) == (other != word and (old @words).has(other))
  }

  @words.swap_remove(word)
}

// A save may have a word that isn't listed. That one is left out, but stays in storage.
pub fn Struck.in_order(self) -> List<Text> {
  claim every word: Text {
    result.has(word) == (@words.has(word) and words.listed.has(word))
  }

  claim every at in 1..result.size { result[at - 1] <= result[at] }

  words.listed.filter(word => @words.has(word)).sorted()
}

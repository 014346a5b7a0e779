// The built-in word list, and the rule for where a route goes dull.
//
// A route's spelling has an entry for each of its bars, which is none while that bar is bare. A
// bare bar could still take any letter, so it never counts against a word.

pub type Letter = u8

pub const alphabet: List<Letter> = "abcdefghijklmnopqrstuvwxyz".bytes

const listed_text: Str = embed "listed.txt"

pub const listed: List<Text> = words_in(listed_text)

pub fn words_in(text: Str) -> List<Text> { text.words().list().map(word => Text(word)) }

pub fn capital(letter: Letter) -> Text { "{Char(letter)}".upper_ascii() }

// Whether the word is as long as the route, and agrees with its first `count` bars. This doesn't
// call `agrees`, so that a slip there can't change the claims too.
spec fn continues(word: Str, spelling: [Letter?], count: Int) -> Bool {
  word.size == spelling.size and every at in 0..spelling.size {
    if at < count and spelling[at] is some(letter) { letter == word[at] }
  }
}

fn agrees(on_bar: Letter?, in_word: Letter) -> Bool { on_bar is none or on_bar == in_word }

// Returns how many of a route's bars come before it goes dull, which is all of them if it never
// does.
pub fn clear_length(spelling: [Letter?], list: [Text]) -> Int {
  claim 0 <= result <= spelling.size

  // A bar is clear exactly when some word of the route's length continues as far as that bar.
  claim every at in 0..spelling.size {
    (at < result) == any word in list { continues(word, spelling, at + 1) }
  }

  var longest = 0
  for word in list {
    if word.size == spelling.size { longest = max(longest, shared_length(word, spelling)) }
  }

  longest
}

fn shared_length(word: Str, spelling: [Letter?]) -> Int {
  require word.size == spelling.size
  claim 0 <= result <= spelling.size and continues(word, spelling, result)
  claim result == spelling.size or not continues(word, spelling, result + 1)

  for at, letter in spelling {
    if not agrees(letter, word[at]) { return at }
  }

  spelling.size
}

// A route is `open` while it has a bare bar and could still become a word.
pub type Verdict = word | open | dull(from: Int)

pub spec fn spells(spelling: [Letter?], word: Str) -> Bool {
  word.size == spelling.size and every at in 0..spelling.size { spelling[at] == word[at] }
}

pub fn judge(spelling: [Letter?], list: [Text]) -> Verdict {
  require spelling.size > 0

  // No listed word is turned down, and nothing else passes for one.
  claim (result == :word) == any word in list { spells(spelling, word) }
  claim every at in 0..spelling.size {
    result.is_dull_at(at) == not any word in list { continues(word, spelling, at + 1) }
  }

  clear = clear_length(spelling, list)
  if clear < spelling.size { return :dull(clear) }
  if spelling.all(letter => letter is not none) { :word } else { :open }
}

pub fn Verdict.is_dull_at(self, at: Int) -> Bool { self is :dull(from) and from <= at }

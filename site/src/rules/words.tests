// Reads "c.t" as a route whose middle bar is bare.
fn verdict(text: Str, list: [Text]) -> Verdict {
  judge(text.bytes.map(byte => if byte == '.' { none } else { some(byte) }), list)
}

const few: List<Text> = ["cat", "cot", "dog", "curl"]

test "a route goes dull at the first letter that no word could continue with" {
  expect verdict("cat", few) == :word
  expect verdict("xat", few) == :dull(0)
  expect verdict("cit", few) == :dull(1)
  expect verdict("cog", few) == :dull(2)
}

test "only words of the route's own length count" {
  expect verdict("cur", few) == :dull(1)
  expect verdict("cats", few) == :dull(1)
  expect verdict("ca", few) == :dull(0)
  expect verdict("cat", []) == :dull(0)
}

test "a bare bar could be any letter, and the letters after it still count" {
  expect verdict("...", few) == :open
  expect verdict("c.t", few) == :open
  expect verdict("c.g", few) == :dull(2)
  expect verdict(".u.", few) == :dull(1)
}

test "the built-in list has everyday words of three to five small letters, once each" {
  expect listed.all(word => 3 <= word.size <= 5 and word.bytes.all(byte => byte is 'a'..='z'))
  expect Set.of(listed).size == listed.size and listed.size == 8331
  expect verdict(each("owl", "moss", "trees", "zebra"), listed) == :word
  expect verdict("owx", listed) == :dull(2)
}

test "the dictionary's obscenities and abbreviations don't count as words" {
  expect verdict(each("clit", "clits", "qty", "contd", "foll", "supp", "terr"), listed) != :word
}

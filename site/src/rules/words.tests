import crc

// Reads "c.t" as a route whose middle bar is bare.
fn verdict(text: Str, list: [Text]) -> Verdict {
  judge(text.bytes.map(byte => if byte == '.' { none } else { some(byte) }), list)
}

const few: List<Text> = ["cat", "cot", "dog", "curl"]

test "a route goes dull at the first letter that no word could continue with" {
  expect verdict("cat", few) == :word
  expect verdict("xat", few) == :dull(0)
  expect verdict("cit", few) == :dull(1)
  expect verdict("cog", few) == :dull(2)
}

test "only words of the route's own length count" {
  expect verdict("cur", few) == :dull(1)
  expect verdict("cats", few) == :dull(1)
  expect verdict("ca", few) == :dull(0)
  expect verdict("cat", []) == :dull(0)
}

test "a bare bar could be any letter, and the letters after it still count" {
  expect verdict("...", few) == :open
  expect verdict("c.t", few) == :open
  expect verdict("c.g", few) == :dull(2)
  expect verdict(".u.", few) == :dull(1)
}

test "the built-in list has everyday words of three to five small letters, once each" {
  expect listed.all(word => 3 <= word.size <= 5 and word.bytes.all(byte => byte is 'a'..='z'))
  expect Set.of(listed).size == listed.size and listed.size == 8327
  expect verdict(each("owl", "moss", "trees", "zebra"), listed) == :word
  expect verdict("owx", listed) == :dull(2)
}

test "the dictionary's obscenities and abbreviations don't count as words" {
  expect verdict(each("clit", "clits", "qty", "contd", "foll", "supp", "terr"), listed) != :word
}

const slurs: List<Text> = words_in(
  "abo chink coon dago darky dyke fag gippo gook gyp honky injun jap kafir kike kraut lesbo mick"
    + " mong negro paki pikey ponce poncy poof sambo spaz spic spick squaw wog wop yid"
)

test "no known slur is listed, and nor is its plural" {
  expect slurs.flat_map(slur => [slur, "{slur}s"]).filter(word => listed.has(word)) == []
}

// A word that comes in has to be vetted, and one that goes breaks every link whose maker used it.
test "no word joins or leaves the list unnoticed" {
  expect crc.crc32(0, listed.sorted().join(" ")) == 187_489_324
}

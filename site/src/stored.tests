// Saves for a test to put in the browser's storage. They're spelled out here, and don't use the
// page's own types, so that a change to those can't change the tests too.
import json

pub const progress_key = "forest-xylophone"
pub const shelf_key = "forest-xylophone-made"
pub const struck_key = "forest-xylophone-struck"
pub const draft_key = "forest-xylophone-draft"

// An attempt that has only these letters on its bars, as in "f.o.".
pub fn attempt_with(letters: Str) -> Text { json.fill(`{"letters": ?}`, letters) }

// Each puzzle's number comes with its attempt's JSON.
pub fn progress_save(attempts: [(Int, Str)], last_opened: Int = 1) -> Text {
  pairs = attempts.map(((number, attempt)) => "[{number},{attempt}]")
  json.object().int("last_opened", last_opened).raw_list("attempts", pairs).finish()
}

// Each puzzle's code comes with its attempt's JSON, which may be damaged.
pub fn shelf_save(last_opened: Str, attempts: [(Str, Str)]) -> Text {
  var by_code = json.object()
  for (code, attempt) in attempts { by_code = by_code.raw(code, attempt) }
  json.object().text("last_opened", last_opened).object("attempts", by_code).finish()
}

pub fn struck_save(words: [Text]) -> Text { json.object().texts("words", words).finish() }

test "the saves are written as the page writes them" {
  expect progress_save([(1, attempt_with("f...")), (3, `{}`)], last_opened: 3)
    == `{"last_opened":3,"attempts":[[1,{"letters":"f..."}],[3,{}]]}`
  expect shelf_save("b", [("a", "7"), ("b", `{}`)])
    == `{"last_opened":"b","attempts":{"a":7,"b":{}}}`
  expect struck_save(["fog", "log"]) == `{"words":["fog","log"]}`
}

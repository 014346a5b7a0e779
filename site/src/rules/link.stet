// The code that a link has after its #. It holds a whole puzzle, so no server is needed.
//
// It's a checksum and then a JSON list, in base64 so that a glance doesn't give away the words. The
// list's last bracket also keeps it from ending in - or _, which a messaging app might leave off.
import codec
import crc
import json

// A draft's saved tracks and letters, and then a name and a clue.
pub type Contents = (Text, Text, Text, Text)

pub fn write(contents: Contents) -> Text {
  body = json.encode(contents)
  codec.base64_url(concat([crc.crc32(0, body).be_bytes(), body]))
}

// Only the very code that `write` makes is read, so a puzzle has just one.
pub fn read(code: Str) -> Contents? {
  claim if result is some(contents) { write(contents) == code }

  bytes = try codec.from_base64_exact(code, codec.base64_url_safe)
  if bytes.size < 4 { return none }
  contents = try json.try_decode<Contents>(try bytes[4..].utf8())
  if write(contents) == code { contents } else { none }
}

pub proof fn reads_back(contents: Contents) { claim read(write(contents)) == contents }

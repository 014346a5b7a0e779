// A save has only a puzzle's number, and the letter on each of its bars. So if a number came to
// mean another puzzle, a player's tiles, hints and solved mark would be left on the wrong one.
import crc

// The answer in the order of the bars, and then the word on each route.
fn outline(number: Number) -> Text {
  puzzle = level(number).puzzle
  spelled = puzzle.routes.map(route => route.map(bar => puzzle.answer[bar]).utf8_lossy())
  "{puzzle.answer.utf8_lossy()}: {spelled.join(" ")}"
}

// These are the whole trail, each shape of the wildwood, and two puzzles deep inside it.
test outline {
  1         => "flog: fog log"
  2         => "bfoxg: box bog fox fog"
  3         => "boatr: boat boar oat oar"
  4         => "blarck: bark back lark lack"
  5         => "cranve: cane cave crane crave"
  6         => "sntakre: snake snare stake stare"
  7         => "sroindge: song sing side ring ride"
  8         => "mpoialne: mole mile mine pile pine pane"
  9         => "dbuaisrtke: dusk dark dare bark bare bite"
  10        => "smnoatrkhe: moth more mare make snare snake"
  11        => "sgphloarde: spore shore share shade glare glade"
  12        => "sbtoanrcek: stone store stork stare stark stack bare bark back"
  13        => "poeuancdh: pound pouch poach peach"
  14        => "twoarenx: tore torn ton wore worn won wax"
  15        => "gwiaovred: give gave wave wore word"
  16        => "lmeiasntk: least lint link mint mink"
  17        => "msianlet: mine mane male malt sane sale salt"
  18        => "pfeuanrt: fun fur far fat pear peat"
  19        => "lpiaocrek: lie lick lack lark pack park pork"
  20        => "rloaidcnek: rode race rack lace lack link"
  21        => "lboeangdt: log load lead lend lent bead bend bent"
  22        => "lreoatw: let lot low rot row raw"
  23        => "hwarnpmd: harp harm hand warp warm wand"
  5000      => "bfoelatr: bolt belt beat bear felt feat fear"
  1_000_000 => "fpaicrle: fair fail face pair pail pace"
}

test "the first two hundred puzzles stay the same" {
  expect crc.crc32(0, List.filled_by(200, at => outline(at + 1)).join("\n")) == 2_472_058_561
}

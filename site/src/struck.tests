// Struck words in play. views/struck_words.tests has the dialog's own tests.
import random
import test_tabs { BrowserTab, css, open_tab, wait }
import ./player {
  Listener, advice, bar, bar_sounds, bars, bring_back, heading, hints_to_solve, make_pets,
  open_puzzle, open_struck_words, open_with, routes, strike, struck_words, turn_knobs, type_letters,
}
import ./rules/levels
import ./rules/search
import ./rules/sketches { code_of, pets_code, sketch, two_chains }
import ./rules/words
import ./speaker { Speaker }
import ./stored { progress_key, struck_key, struck_save }

with test_tabs, Speaker = Listener {}

fn ringing(tab: BrowserTab) -> Text { tab.texts(css(".desk h2 small")).join("") }

fn dull_routes(tab: BrowserTab) -> List<Text> {
  labels = List.filled_by(routes(tab).size, at => {
    tab.attribute(css(".desk li:nth-child({at + 1}) .route"), "aria-label") else ""
  })

  labels.filter(label => label.contains("dull"))
}

fn solved_burrows() -> BrowserTab {
  tab = open_puzzle(8)
  type_letters(tab, "mpaiolne")
  tab.click("Stop")
  tab
}

test "a struck word unsolves the board but not the map, until it's brought back" {
  tab = solved_burrows()
  expect routes(tab).join(" ") == "MALE MILE MINE PILE PINE PONE" and tab.is_disabled("Hint")
  strike(tab, "pone")
  if each(true, false) { tab.reload() }
  expect bars(tab) == "MPAIOLNE" and ringing(tab) == "5 of 6 ring"
  expect dull_routes(tab) == ["Route 6: P O N E, dull from letter 4"]
  expect advice(tab) == "PONE isn't in the word list." and not tab.is_disabled("Hint")
  tab.click("Trail")
  expect tab.is_visible("The Burrows, solved")
  tab.click("Close")
  bring_back(tab, "PONE")
  expect bars(tab) == "MPAIOLNE" and ringing(tab) == "6 of 6 ring"
  expect advice(tab) == "Every route rings!"
}

test "a route sounds dull from where only a struck word could go on" {
  tab = open_puzzle(10, "shtaorkn..")
  expect dull_routes(tab) == []
  strike(tab, "hoke")
  expect dull_routes(tab) == ["Route 3: H O K blank, dull from letter 3"]
  tab.click(dull_routes(tab)[0])
  wait(5s)
  expect bar_sounds() is [:ring(_), :ring(_), :thud(_), :thud(_)]
}

test "the owl leads away from a struck word" {
  tab = open_puzzle(9)
  strike(tab, "busk")
  type_letters(tab, "bdauirsek")
  expect dull_routes(tab) == ["Route 2: B U S K, dull from letter 4"]
  expect hints_to_solve(tab) <= 10 and not routes(tab).has("BUSK")
}

test "a strike changes the advice at once, and the owl's marks at its next hint" {
  tab = open_puzzle(8)
  for _ in 0..7 { tab.click("Hint") }
  expect bars(tab) == "MPOIALN." and advice(tab) == "The owl puts N in row 3."
  strike(tab, "pane pang pans pant")
  expect advice(tab) == "No listed word of 4 letters begins PAN."
  expect tab.texts(css(".hint")).join("") == "MPOIALN"
  tab.click("Hint")
  expect bars(tab) == "MPAIOLN." and tab.texts(css(".hint")).join("") == "MPAILN"
}

fn spared_note(tab: BrowserTab) -> Text { tab.texts(css(".spared")).join("") }

test "a puzzle that needs a struck word says so, and can be solved" {
  tab = open_tab("/")
  strike(tab, "pone")
  expect spared_note(tab) == ""
  strike(tab, "fog")
  expect spared_note(tab)
    == "This one can't be done without 1 of your struck words, so it counts here."
  strike(tab, "log")
  expect spared_note(tab)
    == "This one can't be done without 2 of your struck words, so they count here."
  expect hints_to_solve(tab) == 4 and routes(tab) == ["FOG", "LOG"]
}

// Every answer to The Burrows has MOLE, POLE or PONE.
test "the other struck words stay struck in a puzzle that needs one" {
  tab = solved_burrows()
  strike(tab, "mole pole pone")
  expect ringing(tab) == "5 of 6 ring" and spared_note(tab).contains("without 1 of")
  tab.click("Next puzzle")
  expect spared_note(tab) == ""
}

test "with every word struck, a wildwood or a made puzzle is the same, and hints solve it" {
  (address, expected) =
    each((Text("/"), "TON TORE TORN WAX WON WORE WORN"), ("/#{pets_code()}", "CAM CAT HAM HAT"))
  tab = open_puzzle(14)
  tab.store(:local, struck_key, struck_save(words.listed))
  tab.visit(address)
  expect hints_to_solve(tab) == bars(tab).size and routes(tab).sorted().join(" ") == expected
}

const clue_warning =
  "The clue was written for a word that you've struck, but there's another answer."

fn warning(tab: BrowserTab) -> Text { tab.texts(css(".warning")).join("") }

test "a clue whose word doesn't count gets a warning, in every tab, until the word is back" {
  (first, second) = (open_puzzle(9), open_tab("/"))
  strike(first, "dusk")
  for tab in [first, second] {
    expect warning(tab) == clue_warning and spared_note(tab) == ""
    expect heading(tab)[2] == "The light is going, and something has teeth."
  }

  bring_back(first, "DUSK")
  expect warning(first) == "" and warning(second) == ""
}

test "there's no warning if the struck word is spared, or isn't the clue's" {
  (number, word, is_spared) = each((1, "fog", true), (8, "pone", false))
  tab = open_puzzle(number)
  strike(tab, word)
  expect warning(tab) == "" and tab.is_visible(css(".spared")) == is_spared
}

test "a made puzzle only gets the warning if it has a clue" {
  (clue, expected) = each(("They fly by night", clue_warning), ("", ""), (" \u{a0}", ""))
  tab = open_tab("/#{code_of(sketch(two_chains, "obwalt"), clue: clue)}")
  strike(tab, "owl")
  expect warning(tab) == expected and spared_note(tab) == ""
}

// The clue's own answer is on the bars. These are the trail, two wildwood puzzles and a made one.
test "whatever is struck, there's a warning exactly when following the clue doesn't win" {
  set_time_limit(120s)
  number = each(1..=15)
  tab = open_puzzle(number)
  var level = levels.level(number)
  if number == 15 {
    code = code_of(sketch(two_chains, "obwalt"), clue: "They fly by night")
    level = levels.from_code(code) else panic("OWL and BAT are words")
    tab.visit("/#{code}")
  }

  puzzle = level.puzzle
  type_letters(tab, puzzle.answer.utf8_lossy())
  tab.click("Stop")
  answers = search.letterings(puzzle.staircase, puzzle.tiles, words.listed)
  var rng = random.new(number)
  for _ in 0..8 {
    chosen = List.filled_by(1 + rng.below(4), _ => {
      answer = if rng.below(2) == 0 { puzzle.answer } else { answers[rng.below(answers.size)] }
      puzzle.routes[rng.below(puzzle.routes.size)].map(at => answer[at]).utf8_lossy()
    })

    tab.store(:local, struck_key, struck_save(chosen))
    expect warning(tab) == if advice(tab) == "Every route rings!" { "" } else { clue_warning }
  }
}

// The routes that hints alone lead to, from bare bars.
fn hinted_routes(tab: BrowserTab) -> List<Text> {
  tab.click("Clear")
  expect hints_to_solve(tab) == bars(tab).size
  routes(tab)
}

test "a tie spares the clue's word, though the clue's own answer needs more" {
  tab = open_puzzle(7)
  strike(tab, "ding ride song")
  expect warning(tab) == clue_warning and spared_note(tab).contains("without 1 of")
  type_letters(tab, "rsoidneg")
  expect advice(tab) == "Every route rings!"
  tab.click("Clear")
  type_letters(tab, "dsoinrge")
  expect dull_routes(tab) == ["Route 2: D I N G, dull from letter 4"]
  expect hinted_routes(tab) == ["RODE", "RIDE", "RING", "SIDE", "SING"]
}

test "a tie between two of the clue's words goes by the alphabet, whichever was struck first" {
  tab = open_puzzle(8)
  strike(tab, each("pone pine mine", "mine pone pine", "pine mine pone"))
  type_letters(tab, "mpiaonle")
  expect advice(tab) == "Every route rings!"
  for (letters, word) in [("mpiaolne", "P O N E"), ("mpoailne", "P I N E")] {
    tab.click("Clear")
    type_letters(tab, letters)
    expect dull_routes(tab) == ["Route 6: {word}, dull from letter 4"]
  }

  expect hinted_routes(tab).filter(word => ["MINE", "PINE", "PONE"].has(word)) == ["MINE"]
}

fn solved_cards(tab: BrowserTab) -> List<Text> {
  tab.click("Trail")
  names = tab.texts(css(".clearing.solved strong"))
  tab.click("Close")
  names
}

test "a board that comes right with no move gets its solved mark, and keeps it" {
  tab = open_puzzle(8)
  strike(tab, "pone")
  type_letters(tab, "mpaiolne")
  if each(true, false) { tab.click("Next puzzle") }
  expect solved_cards(tab) == []
  if each(true, false) { bring_back(tab, "PONE") } else { strike(tab, "mole pole pane mane") }
  expect solved_cards(tab) == ["8. The Burrows"]
  strike(tab, "pone male mile")
  name = heading(tab)[1]
  tab.reload()
  expect solved_cards(tab) == ["8. The Burrows"] and heading(tab)[1] == name
}

test "a made puzzle that comes right with no move gets its mark, and a full, wrong board doesn't" {
  tab = open_tab("/#{code_of(sketch(two_chains, "obwalt"))}")
  strike(tab, "bot")
  type_letters(tab, "abwolt")
  tab.visit("/#{pets_code()}")
  type_letters(tab, "achmt")
  tab.click("Trail")
  tab.click("First Light")
  type_letters(tab, "golf")
  expect solved_cards(tab) == []
  bring_back(tab, "BOT")
  tab.reload()
  expect solved_cards(tab) == ["Test"] and bars(tab) == "GOLF"
  tab.click("Trail")
  tab.click("Test, solved")
  expect bars(tab) == "ABWOLT"
}

test "a made puzzle that gets its solved mark with no move isn't opened, and doesn't move up" {
  tab = open_tab("/#{code_of(sketch(two_chains, "obwalt"), name: "Pair")}")
  strike(tab, "bot")
  type_letters(tab, "abwolt")
  expect routes(tab) == ["AWL", "BOT"]
  make_pets(tab)
  tab.click("Play it")
  bring_back(tab, "BOT")
  tab.reload()
  expect heading(tab)[1] == "Pets" and solved_cards(tab) == ["Pair"]
  tab.click("Trail")
  expect tab.texts(css(".made strong")) == ["Pets", "Pair"]
}

test "a strike in a tab that has fallen behind shows the newer tiles, and marks them if they win" {
  tab = open_puzzle(8, "m")
  tab.store(:local, progress_key, `{"attempts":[[8,{"letters":"mpaiolne"}]]}`, is_heard: false)
  strike(tab, "hoke")
  expect bars(tab) == "MPAIOLNE" and heading(tab)[0] == "Puzzle 8 · solved"
}

// Between them, these can leave The Burrows with no answer.
const burrow_words = ["MALE", "MILE", "MOLE", "PANE", "PINE", "POLE", "PONE"]

test "no run of strikes in two tabs moves a tile or takes a solved mark off the map" {
  set_time_limit(120s)
  tabs = [solved_burrows(), open_tab("/")]
  saved = tabs[0].stored(:local, progress_key)
  for tab in tabs { open_struck_words(tab) }
  var rng = random.new(each(1..=3)), expected = Set<Text>()
  for _ in 0..20 {
    (tab, word) = (tabs[rng.below(2)], burrow_words[rng.below(burrow_words.size)])
    if expected.add(word) {
      tab.type("Word to strike", word)
      tab.click("Strike")
    } else {
      expected.swap_remove(word)
      tab.click("Bring back {word}")
    }

    expect tabs.all(it => struck_words(it) == expected.keys().sorted() and bars(it) == "MPAIOLNE")
    expect ringing(tabs[0]) == ringing(tabs[1])
    expect tab.stored(:local, progress_key) == saved
  }
}

test "How to play tells of struck words" {
  tab = open_tab("/")
  tab.click("How to play")
  expect tab.has_text(css("dialog"), "Strike out a word under Struck words on the trail map")
}

test "other tabs show a change at once, and can still undo their tiles" {
  (first, second) = (solved_burrows(), open_tab("/"))
  strike(second, "pone")
  expect ringing(first) == "5 of 6 ring"
  open_struck_words(second)
  strike(first, "hoke")
  first.click("Undo")
  expect bars(first) == "MPAIOLN."
  open_struck_words(first)
  expect struck_words(first) == ["HOKE", "PONE"] and struck_words(second) == ["HOKE", "PONE"]
}

test "a tab that wasn't told of a strike can't win with that word" {
  tab = open_puzzle(8, "mpaioln.")
  tab.store(:local, struck_key, `{"words":["pone"]}`, is_heard: false)
  type_letters(tab, "e")
  expect ringing(tab) == "5 of 6 ring" and heading(tab)[0] == "Puzzle 8"
}

test "a made puzzle goes without a struck word, but the workshop and its link don't" {
  tab = open_tab("/#workshop")
  turn_knobs(tab, "1L-2M 1R-2M 1L-2L 2L-3L 1R-2R 2R-3R")
  type_letters(tab, "obwalt")
  link = tab.value("Link")
  tab.click("Play it")
  strike(tab, "bot")
  type_letters(tab, "abwolt")
  expect routes(tab) == ["AWL", "BOT"] and ringing(tab) == "1 of 2 ring"
  expect heading(tab)[0] == "From the workshop"
  tab.press_in(bar(1), "o")
  expect routes(tab) == ["OWL", "BAT"] and advice(tab) == "Every route rings!"
  tab.click("Make one")
  expect tab.value("Link") == link
  tab.press_in(bar(1), "a")
  expect routes(tab) == ["AWL", "BOT"] and ringing(tab) == "2 of 2 ring"
  expect tab.is_visible("It's ready to share.")
}

test "Fill can use a struck word, and its puzzle then warns of the clue and has other words" {
  tab = open_tab("/")
  strike(tab, "cog")
  make_pets(tab)
  expect routes(tab) == ["COG", "COT", "DOG", "DOT"] and ringing(tab) == "4 of 4 ring"
  tab.type("Clue", "One barks")
  tab.click("Play it")
  expect warning(tab) == clue_warning and spared_note(tab) == ""
  type_letters(tab, "cdogt")
  expect dull_routes(tab) == ["Route 1: C O G, dull from letter 3"]
  expect hinted_routes(tab) == ["COD", "COT", "GOD", "GOT"]
}

test "a save from before words could be struck opens with none struck" {
  tab = open_with(`{"last_opened":8,"attempts":[[8,{"letters":"mpaiolne","was_solved":true}]]}`)
  expect heading(tab)[0] == "Puzzle 8 · solved" and ringing(tab) == "6 of 6 ring"
  open_struck_words(tab)
  expect tab.is_visible("No word is struck.")
}

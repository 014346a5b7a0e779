import test_tabs { css, open_tab }
import ./player {
  Listener, advice, bar, bars, heading, hints_to_solve, make_pets, open_with, routes, type_letters,
}
import ./speaker { Speaker }
import ./stored { draft_key, progress_key, progress_save, shelf_key, struck_key }

with test_tabs, Speaker = Listener {}

// The code in the link to the puzzle that `make_pets` makes.
const made_code = "5NbHx1siMTAxMDAxMTAwMDAxMDEwMDAwMDAwMDAwMDAiLCJjZC5vLmd0Li4uLi4iLCJQZXRzIiwiIl0"

test "copying and playing a made puzzle save just the draft and that puzzle" {
  tab = open_tab("/")
  make_pets(tab)
  tab.click("Copy link")
  expect tab.stored(:local, draft_key)
    == `{"tracks":"10100110000101000000000000","letters":"cd.o.gt.....","name":"Pets","clue":""}`
  expect tab.stored(:local, shelf_key)?.replace(made_code, "CODE")
    == `{"attempts":{"CODE":{"letters":"","hints":"","was_solved":false}}}`
  tab.click("Play it")
  type_letters(tab, "d")
  tab.click("Hint")
  expect tab.stored(:local, shelf_key)?.replace(made_code, "CODE")
    == `{"last_opened":"CODE","attempts":{"CODE":{"letters":"dc...","hints":".c...","was_solved":false}}}`
  expect tab.stored(:local, progress_key) is none and tab.stored(:local, struck_key) is none
}

test "opening a numbered puzzle saves no attempt, and takes over from the made one" {
  tab = open_tab("/")
  make_pets(tab)
  tab.click("Play it")
  type_letters(tab, "d")
  tab.click("Trail")
  tab.click("River Landing")
  expect tab.stored(:local, shelf_key)?.replace(made_code, "CODE")
    == `{"attempts":{"CODE":{"letters":"d....","hints":".....","was_solved":false}}}`
  expect tab.stored(:local, progress_key) == `{"last_opened":3,"attempts":[],"is_muted":false}`
}

test "muting a made puzzle leaves it open after a reload, and mutes the numbered ones too" {
  tab = open_tab("/")
  make_pets(tab)
  tab.click("Play it")
  tab.click("Turn the sound off")
  tab.reload()
  expect heading(tab)[1] == "Pets" and tab.is_visible("Turn the sound on")
  tab.click("Trail")
  tab.click("First Light")
  expect heading(tab)[1] == "First Light" and tab.is_visible("Turn the sound on")
}

test "a made puzzle keeps the owl's marks until it's solved, and then keeps its solved mark" {
  tab = open_tab("/")
  make_pets(tab)
  for target in ["Play it", "Hint", "Hint", "Clear"] { tab.click(target) }
  tab.reload()
  expect bars(tab) == "....." and tab.texts(css(".hint")) == ["C", "D"]
  expect hints_to_solve(tab) == 5
  tab.click("Clear")
  tab.reload()
  expect bars(tab) == "....." and tab.count(css(".hint")) == 0
  expect heading(tab)[0] == "From the workshop · solved"
}

test "a save that can't be read opens the first puzzle" {
  tab = open_with(each("nonsense", `{"last_opened":-4,"attempts":{"1":{"letters":"zzzzzzzz"}}}`))
  expect tab.is_visible("First Light") and bars(tab) == "...."
}

// The F shows that the save was read, and not thrown out whole.
test "a save that names no real puzzle opens the first, with the tiles that fit it" {
  number = each(-4, 0, 1_000_001)
  attempt = `{"letters":"fzzzzzzz","hints":"zzzgg"}`
  tab = open_with(progress_save([(1, attempt)], last_opened: number))
  expect tab.is_visible("First Light") and bars(tab) == "F..."
  expect tab.texts(css(".hint")) == ["G"] and tab.texts(css("#bar-4 .hint")) == ["G"]
}

// Players have saves like this one, so any later page has to read it the same way.
const known_save: Text = `{"last_opened":2,"attempts":[`
  + `[1,{"letters":"flog","hints":"...g","was_solved":true}],`
  + `[2,{"letters":"b.o..","hints":".....","was_solved":false}]],"is_muted":true}`

test "a known save brings back its tiles, hints, solved marks and silence" {
  tab = open_with(known_save)
  expect tab.is_visible("Puzzle 2") and bars(tab) == "B.O.." and tab.count(css(".hint")) == 0
  expect tab.is_visible("Turn the sound on")
  tab.click("Previous puzzle")
  expect tab.is_visible("Puzzle 1 · solved") and bars(tab) == "FLOG"
  expect tab.texts(css("#bar-4 .hint")) == ["G"]
}

test "the moves that made the known save still make it" {
  tab = open_tab("/")
  type_letters(tab, "flo")
  tab.click("Hint")
  tab.click("Walk on")
  type_letters(tab, "b")
  tab.press_in(bar(3), "o")
  tab.click("Turn the sound off")
  expect tab.stored(:local, progress_key) == known_save
}

test "Turn the sound off does so, though a tab that this one didn't hear from already has" {
  tab = open_tab("/")
  tab.store(:local, progress_key, `{"is_muted":true}`, is_heard: false)
  tab.click("Turn the sound off")
  expect tab.is_visible("Turn the sound on")
}

test "the wildwood opens at its first unsolved puzzle, which is the same after a reload" {
  tab = open_tab("/")
  tab.click("Trail")
  tab.click("Into the wildwood")
  expect tab.is_visible("Puzzle 13")
  expect hints_to_solve(tab) == bars(tab).size
  words = routes(tab)
  tab.reload()
  expect routes(tab) == words and advice(tab) == "Every route rings!"
  tab.click("Trail")
  expect tab.is_visible("0 of 12 solved")
  tab.click("Into the wildwood")
  expect tab.is_visible("Puzzle 14")
}

// This runs the page's own JavaScript, which has to grow the same puzzle as levels.tests sees.
test "a wildwood puzzle that was saved as solved still is" {
  tab = open_with(`{"last_opened":14,"attempts":[[14,{"letters":"twoarenx","was_solved":true}]]}`)
  expect routes(tab) == ["TORE", "TORN", "TON", "WORE", "WORN", "WON", "WAX"]
  expect advice(tab) == "Every route rings!"
  expect tab.texts(css("hgroup > *, .clue"))
    == ["Puzzle 14 · solved", "Bramble Dell", "Try words that begin with T or W."]
}

test "the wildwood opens past a run of solved puzzles, at the first gap" {
  solved = `{"was_solved":true}`
  tab = open_with(progress_save([(13, solved), (14, solved), (16, solved)]))
  tab.click("Trail")
  tab.click("Into the wildwood")
  expect tab.is_visible("Puzzle 15")
}

test "a new tab opens the puzzle that was last played in any of them" {
  (first, second) = (open_tab("/"), open_tab("/"))
  second.click("Next puzzle")
  expect open_tab("/").is_visible("Puzzle 2")
  type_letters(first, "f")
  expect open_tab("/").is_visible("Puzzle 1")
}

test "the game goes on when nothing can be saved" {
  tab = open_tab("/")
  tab.set_storage_full(true)
  type_letters(tab, "flog")
  expect advice(tab) == "Every route rings!"
  tab.click("Turn the sound off")
  expect tab.is_visible("Turn the sound on")
  tab.click("Undo")
  tab.click("Next puzzle")
  tab.click("Previous puzzle")
  expect bars(tab) == "FLO."
}

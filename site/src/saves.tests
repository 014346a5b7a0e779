import test_tabs { css, open_tab }
import ./player { Listener, bars, heading, hints_to_solve, make_pets, type_letters }
import ./speaker { Speaker }
import ./stored { draft_key, progress_key, shelf_key, struck_key }

with test_tabs, Speaker = Listener {}

// The code in the link to the puzzle that `make_pets` makes.
const made_code = "5NbHx1siMTAxMDAxMTAwMDAxMDEwMDAwMDAwMDAwMDAiLCJjZC5vLmd0Li4uLi4iLCJQZXRzIiwiIl0"

test "copying and playing a made puzzle save just the draft and that puzzle" {
  tab = open_tab("/")
  make_pets(tab)
  tab.click("Copy link")
  expect tab.stored(:local, draft_key)
    == `{"tracks":"10100110000101000000000000","letters":"cd.o.gt.....","name":"Pets","clue":""}`
  expect tab.stored(:local, shelf_key)?.replace(made_code, "CODE")
    == `{"attempts":{"CODE":{"letters":"","hints":"","was_solved":false}}}`
  tab.click("Play it")
  type_letters(tab, "d")
  tab.click("Hint")
  expect tab.stored(:local, shelf_key)?.replace(made_code, "CODE")
    == `{"last_opened":"CODE","attempts":{"CODE":{"letters":"dc...","hints":".c...","was_solved":false}}}`
  expect tab.stored(:local, progress_key) is none and tab.stored(:local, struck_key) is none
}

test "opening a numbered puzzle saves no attempt, and takes over from the made one" {
  tab = open_tab("/")
  make_pets(tab)
  tab.click("Play it")
  type_letters(tab, "d")
  tab.click("Trail")
  tab.click("River Landing")
  expect tab.stored(:local, shelf_key)?.replace(made_code, "CODE")
    == `{"attempts":{"CODE":{"letters":"d....","hints":".....","was_solved":false}}}`
  expect tab.stored(:local, progress_key) == `{"last_opened":3,"attempts":[],"is_muted":false}`
}

test "muting a made puzzle leaves it open after a reload, and mutes the numbered ones too" {
  tab = open_tab("/")
  make_pets(tab)
  tab.click("Play it")
  tab.click("Turn the sound off")
  tab.reload()
  expect heading(tab)[1] == "Pets" and tab.is_visible("Turn the sound on")
  tab.click("Trail")
  tab.click("First Light")
  expect heading(tab)[1] == "First Light" and tab.is_visible("Turn the sound on")
}

test "a made puzzle keeps the owl's marks until it's solved, and then keeps its solved mark" {
  tab = open_tab("/")
  make_pets(tab)
  for target in ["Play it", "Hint", "Hint", "Clear"] { tab.click(target) }
  tab.reload()
  expect bars(tab) == "....." and tab.texts(css(".hint")) == ["C", "D"]
  expect hints_to_solve(tab) == 5
  tab.click("Clear")
  tab.reload()
  expect bars(tab) == "....." and tab.count(css(".hint")) == 0
  expect heading(tab)[0] == "From the workshop · solved"
}

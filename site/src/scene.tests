// Where a puzzle and the workshop differ, and that neither reaches into the other.
import test_tabs { css, open_tab, wait }
import ./player { Listener, advice, bar, bars, type_letters }
import ./speaker { Speaker }
import ./stored { progress_key }

with test_tabs, Speaker = Listener {}

test "a puzzle that another tab solves makes no sound or sun in the workshop" {
  tab = open_tab("/")
  type_letters(tab, "flo")
  tab.click("Trail")
  tab.click("Workshop")
  sent = Speaker.play.calls.size
  type_letters(tab, "chat")
  solved = `{"attempts":[[1,{"letters":"flog","was_solved":true}]]}`
  tab.store(:local, progress_key, solved)
  type_letters(tab, "m")
  wait(1s)
  expect bars(tab) == "CHATM" and tab.count(css(".sunny")) == 0
  tab.click("Back to the forest")
  expect bars(tab) == "FLOG" and advice(tab) == "Every route rings!"
  expect tab.count(css(".sunny")) == 1 and tab.count(css(".rolling")) == 0
  expect Speaker.play.calls.size == sent
}

test "an empty slot calls its tile back in a puzzle, and moves it in the workshop" {
  (address, slot, expected) = each(("/", "Take back F", "...."), ("/#workshop", "Move F", ".F..."))
  tab = open_tab(address)
  type_letters(tab, "f")
  tab.click(bar(2))
  tab.click(slot)
  expect bars(tab) == expected
}

test "a letter that's picked up or dragged in the workshop makes no sound" {
  tab = open_tab("/#workshop")
  tab.click("Tile F")
  tab.drag("Tile Z", bar(1))
  expect bars(tab) == "Z...." and Speaker.play.calls.is_empty()
}

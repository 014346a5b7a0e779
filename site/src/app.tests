// What the page shows of a puzzle, and that no run of steps can break it.
import test_tabs { css, open_tab }
import ./player { Listener, advice, bar, bars, open_puzzle, rack, routes, type_letters }
import ./rules/sketches { pets_code }

with test_tabs, Speaker = Listener {}

test "the first staircase has four bars, four tiles and two routes" {
  tab = open_tab("/")
  expect bars(tab) == "...." and rack(tab) == "FGLO" and routes(tab) == ["...", "..."]
  expect tab.is_disabled("Undo") and tab.is_disabled("Clear")
}

test "a broken route is marked from the letter where it fails, and the advice says why" {
  tab = open_tab("/")
  type_letters(tab, "fgl")
  expect routes(tab) == ["FL.", "GL."] and tab.texts(css(".dull")) == ["L"]
  expect tab.texts(css(".broken")) == ["L"]
  expect advice(tab) == "No listed word of 3 letters begins GL."
  tab.click("Clear")
  type_letters(tab, "lfog")
  expect tab.count(css(".broken")) == 0 and tab.texts(css("h2 small")) == ["2 of 2 ring"]
  tab.click(bar(2))
  tab.click(bar(4))
  expect routes(tab) == ["LOF", "GOF"] and tab.texts(css("h2 small")) == ["0 of 2 ring"]
  expect advice(tab) == "LOF isn't in the word list."
  expect tab.is_visible("Route 1: L O F, dull from letter 3")
}

test "the advice shows a bare bar as a blank, and speaks of the first route that's dull" {
  tab = open_tab("/")
  tab.press_in(bar(3), "f")
  tab.press_in(bar(4), "g")
  expect routes(tab) == [".FG", ".FG"] and advice(tab) == "No listed word of 3 letters begins _FG."
  tab.press_in(bar(2), "l")
  expect tab.is_visible("Route 2: L F G, dull from letter 2")
  expect advice(tab) == "No listed word of 3 letters begins _FG."
}

test "the advice counts the letters of the route that's dull, where routes differ in length" {
  tab = open_tab("/")
  tab.click("Trail")
  tab.click("River Landing")
  tab.press_in(bar(2), "r")
  tab.press_in(bar(3), "t")
  expect routes(tab) == [".RT.", ".RT.", "RT.", "RT."]
  expect advice(tab) == "No listed word of 3 letters begins RT."
  tab.press_in(bar(1), "b")
  expect advice(tab) == "No listed word of 4 letters begins BRT."
}

test "a bar's label has its row, its tile and its hint" {
  tab = open_puzzle(2, "bf")
  tab.click("Hint")
  expect advice(tab) == "The owl puts O in row 2."
  expect [2, 3, 4].map(number => tab.name_of(bar(number)))
    == ["Bar 2, row 1: F", "Bar 3, row 2: O, hinted O", "Bar 4, row 3: bare"]
}

test "a route is shown as dull to its end, and only the bar where it fails is cracked" {
  tab = open_puzzle(6, "skterna")
  expect routes(tab) == ["SKERA", "SKENA", "STERA", "STENA"]
  expect tab.texts(css(".route .dull")).join("") == "RANAAA"
  expect tab.texts(css(".broken")) == ["R", "N", "A"]
}

test "a toadstool glows for each word, and the sun comes out for them all" {
  tab = open_tab("/")
  type_letters(tab, "f")
  tab.press("down")
  type_letters(tab, "og")
  expect tab.count(css(".toadstool.lit")) == 1 and tab.count(css(".sunny")) == 0
  tab.click(css(".owl"))
  expect tab.count(css(".toadstool.lit")) == 2 and tab.count(css(".sunny")) == 1
}

test "random play never breaks the page" {
  set_time_limit(120s)
  open_tab("/").run_random_steps(80)
}

test "random steps in the workshop, or in a made puzzle, never break the page" {
  set_time_limit(120s)
  open_tab("/#{each(Text("workshop"), pets_code())}").run_random_steps(60)
}

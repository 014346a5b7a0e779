import test_tabs { BrowserTab, css, open_tab, wait }
import ./player { Listener, bar, bar_sounds, open_puzzle, sounds_at, type_letters }
import ./rules/levels
import ./rules/samples { shape_count }
import ./rules/staircase { hopper }

with test_tabs, Speaker = Listener {}

// The first puzzle's tiles are F, G, L and O, which are tuned to 62, 64, 66 and 69. A ball takes
// four beats, or 1.44 seconds.
test "the last tile sets the balls rolling, and each word plays its melody" {
  tab = open_tab("/")
  type_letters(tab, "flo")
  wait(2s)
  expect bar_sounds() == []
  type_letters(tab, "g")
  wait(3s)
  expect bar_sounds() == [:ring(62), :ring(69), :ring(64), :ring(66), :ring(69), :ring(64)]
  expect tab.texts(css(".caption")) == ["LOG"]
  wait(2s)
  expect bar_sounds().size == 6 and tab.is_visible("Roll the balls")
}

test "a broken route sounds dull from the letter where it fails, and its ball turns gray" {
  tab = open_tab("/")
  type_letters(tab, "fglo")
  wait(2000ms)
  expect tab.count(css(".rolling.dull")) == 0 and tab.count(css(".landed .dull")) == 1
  wait(300ms)
  expect tab.count(css(".rolling.dull")) == 1
  wait(2s)
  expect bar_sounds() == [:ring(62), :ring(66), :thud(69), :ring(64), :thud(66), :thud(69)]
}

fn leans_left(tab: BrowserTab) -> Bool { tab.count(css("#switch-0 .left")) == 1 }

fn ball_x(tab: BrowserTab) -> F64 {
  tab.attribute(css(".rolling"), "cx")?.to_float() else panic("no ball is rolling")
}

test "a ball goes the way that the switch points, and flips it in passing" {
  tab = open_tab("/")
  tab.click("Roll the balls")
  wait(200ms)
  expect leans_left(tab) and tab.count(css(".waiting .ball")) == 1
  wait(250ms)
  expect not leans_left(tab) and ball_x(tab) == 178.0
  wait(1440ms)
  expect leans_left(tab) and ball_x(tab) == 362.0 and tab.count(css(".waiting .ball")) == 0
}

test "a route in the list plays by itself, and takes over from a ball that's rolling" {
  tab = open_tab("/")
  type_letters(tab, "fl")
  tab.click("Roll the balls")
  wait(500ms)
  tab.click("Route 2: L blank blank, unfinished")
  expect tab.texts(css(".route[aria-current]")) == ["L · ·"]
  wait(5s)
  expect bar_sounds() == [:ring(62), :ring(66), :tick, :tick]
}

test "Stop silences the balls, and puts them back in the hopper" {
  tab = open_tab("/")
  tab.click("Roll the balls")
  wait(500ms)
  tab.click("Stop")
  wait(5s)
  expect bar_sounds() == [:tick] and leans_left(tab)
  expect tab.count(css(".rolling")) == 0 and tab.count(css(".waiting .ball")) == 2
}

test "no sound is sent after Stop, muting or leaving, at any point of a solved round" {
  tab = open_puzzle(1, "flog")
  tab.set_frame_rate(20)
  tab.click("Roll the balls")
  wait(400ms * each(0..10))
  tab.click(each("Stop", "Turn the sound off", "Next puzzle"))
  sent = Speaker.play.calls.size
  wait(5s)
  expect sent > 0 and Speaker.play.calls.size == sent
}

test "a tile that's taken off ahead of a ball isn't heard" {
  tab = open_tab("/")
  type_letters(tab, "flog")
  wait(500ms)
  tab.press_in(bar(3), "delete")
  wait(800ms)
  expect bar_sounds() == [:ring(62), :tick, :ring(64)]
}

test "a tab that was hidden goes on from where it was" {
  tab = open_tab("/")
  tab.click("Roll the balls")
  wait(500ms)
  tab.hide()
  wait(1m)
  tab.show()
  wait(50ms)
  expect bar_sounds().size == 1
  wait(3s)
  expect bar_sounds().size == 6
}

test "with the sound off the balls still roll, and it stays off after a reload" {
  tab = open_tab("/")
  tab.click("Turn the sound off")
  tab.reload()
  type_letters(tab, "flog")
  wait(2s)
  expect Speaker.play.calls.is_empty() and tab.texts(css(".caption")) == ["FOG"]
  tab.click("Turn the sound on")
  wait(1s)
  expect bar_sounds() == [:ring(69), :ring(64)]
}

test "only a solved puzzle gets an accompaniment, and a flourish at the end of its round" {
  tab = open_tab("/")
  (letters, offbeats, flourish) = each(("flog", 8, 11), ("fglo", 0, 0))
  type_letters(tab, letters)
  wait(50ms)
  before = sounds_at(0.4).size
  wait(5s)
  expect sounds_at(0.2).size == offbeats and sounds_at(0.4).size - before == flourish
}

test "a swap that puts a full staircase right sets the balls rolling, and a wrong one doesn't" {
  tab = open_tab("/")
  type_letters(tab, "golf")
  wait(5s)
  tab.press_in(bar(3), "o")
  expect tab.is_visible("Roll the balls")
  tab.press_in(bar(4), "g")
  expect tab.is_visible("Stop")
}

test "pointing at a route in the list lights its own tracks" {
  tab = open_tab("/")
  tab.hover("Route 2: blank blank blank, unfinished")
  expect tab.count(css(".track.lit")) == 4 and tab.count(css(`.track.lit[d^="M 362 "]`)) == 1
  tab.hover(bar(1))
  expect tab.count(css(".track.lit")) == 0
}

test "a ball lands in its own bowl, to a chord for a word and a tick for anything else" {
  tab = open_tab("/")
  (letters, landing) =
    each(("flog", [Sound.ring(59), Sound.ring(66)][..]), ("fglo", [Sound.tick][..]))
  type_letters(tab, letters)
  wait(1600ms)
  expect tab.attribute(css(".landed .ball"), "cx") == "270"
  expect sounds_at(0.6) == landing
}

// Picks out a switch's blade, if it leans toward a bar that's this many columns to the right.
fn blade_leaning(stop: Int, columns: Int) -> Text {
  side = if columns < 0 {
    ".left"
  } else if columns > 0 {
    ".right"
  } else {
    ".blade:not(.left, .right)"
  }

  css("#switch-{stop + 1} {side}")
}

test "on every shape, a round follows the switches down each route, and plays it to its own bowl" {
  set_time_limit(120s)
  number = each(1..=shape_count)
  puzzle = levels.level(number).puzzle
  stairs = puzzle.staircase
  tab = open_puzzle(number, puzzle.answer.utf8_lossy())
  tab.set_frame_rate(20)
  tab.click("Roll the balls")

  // The page is read halfway through each beat, when the ball is between a bar and its switch.
  wait(210ms)
  var heard = List<Sound>()
  for turn, route in puzzle.routes {
    stops = [hopper] + route
    for row in 0..=layout.last_row(stairs) {
      if stops.find_where(stop => stairs.stop(stop).row == row) is some(at) {
        here = stairs.stop(stops[at])
        if at > 0 {
          heard.push(:ring(music.pitch_of(puzzle, puzzle.answer[stops[at]])))
        }

        if here.exit is :fork(_, _) {
          expect tab.count(blade_leaning(stops[at], stairs.bars[route[at]].column - here.column))
            == 1
        }
      }

      expect bar_sounds() == heard
      wait(360ms)
    }

    bowl = layout.center(stairs, route[route.size - 1])
    word = route.map(bar => puzzle.answer[bar]).utf8_lossy().upper_ascii()
    expect tab.texts(css(".caption[x='{bowl.x}']")) == [word]
    expect tab.count(css(".landed .ball")) == turn + 1
  }

  expect tab.count(css(".rolling, .waiting .ball")) == 0
}

// The Crossing has a switch below the hopper, and another below its middle bar.
fn leanings(tab: BrowserTab) -> Text {
  [0, 3].map(id => if tab.count(css("#switch-{id} .left")) == 1 { "L" } else { "R" }).join("")
}

test "the top switch flips at every second ball, and the lower one as each ball passes it" {
  tab = open_puzzle(2)
  tab.click("Roll the balls")
  wait(180ms)
  var seen = List<Text>()
  for _ in 0..16 {
    seen.push(leanings(tab))
    wait(360ms)
  }

  expect seen.chunks(4).list().map(beats => beats.join(" "))
    == ["LL LL LL LR", "LR RR RR RL", "RL RL RL RR", "RR LR LR LL"]
}

// River Landing's third route skips the top row, and hits its bars at beats 2, 3 and 4.
test "a ball that skips a row goes gray, and raises dust, at the very bar where its route fails" {
  tab = open_puzzle(3, "artob")
  tab.click("Route 3: R T O, dull from letter 2")
  wait(900ms)
  expect tab.count(css(".rolling.dull, .dust")) == 0 and tab.count(css(".note")) == 1
  wait(360ms)
  expect tab.count(css(".rolling.dull")) == 1
  place = tab.attribute(bar(3), "transform") else panic("every bar has a place")
  expect tab.count(css("[transform='{place}'] > .dust")) == 1
  wait(1400ms)
  expect tab.count(css(".landed .dull")) == 1 and tab.count(css(".caption, .note, .dust")) == 0
}

test "the hopper sets the balls rolling, and one route of a solved puzzle gets no flourish" {
  tab = open_puzzle(1, "flog")
  tab.click("Route 2: L O G, a word")
  wait(5s)
  expect bar_sounds() == [:ring(66), :ring(69), :ring(64)] and sounds_at(0.4).size == 1

  // The last route's chord is the key's own.
  expect sounds_at(0.6) == [:ring(50), :ring(57)]
  tab.click(css(".hopper"))
  wait(5s)
  expect bar_sounds().size == 9
}

test "a tile sounds its own note when it's picked up, and again when it's put down" {
  tab = open_tab("/")
  tab.click("Tile O")
  tab.click(bar(1))
  type_letters(tab, "f")
  expect Speaker.play.calls.map(call => call.args.sound) == [:ring(69), :ring(69), :ring(62)]
}

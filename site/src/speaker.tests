import test_tabs { css, open_tab, wait }
import ./player { type_letters }

// The other page tests listen through a fake, so this is the one that uses a real AudioContext.
// It can't hear anything, which is left to site/test/sound.mjs.
test "the real speaker plays a round of rings, thuds and ticks" with test_tabs {
  tab = open_tab("/")
  tab.click("Roll the balls")
  type_letters(tab, "fgl")
  wait(3s)
  expect tab.count(css(".landed .ball")) == 2
}

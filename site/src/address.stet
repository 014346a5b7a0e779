// Follows the page's address, which may be a made puzzle's link.
import browser
import router
import ./hand
import ./rules/levels
import ./workshop

// This changes whenever a link is followed, so that no dialog is left over its puzzle.
pub var links_followed = 0

var origin = window.origin

pub fn link_to(code: Str) -> Text { "{@origin}/#{code}" }

pub fn follow(code: Str) { router.push("/#{code}") }

// The code is taken out of the address, or a reload would come back to it from any other puzzle.
task follow_link {
  restart on router.fragment()

  code = router.fragment()
  if code.is_empty() or workshop.is_open { return }
  router.replace("/")
  @links_followed += 1
  if levels.from_code(code) is some(level) {
    hand.visit(level)
  } else {
    hand.say("That link is cut short or damaged, so here's your usual puzzle.")
  }
}

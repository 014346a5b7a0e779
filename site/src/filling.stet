// Runs Fill's search in a worker, so that the page stays usable and the search can be stopped.
import worker
import ./hand
import ./workshop

pub live is_filling = fill.running

pub action fill() {
  skip if running

  hand.let_go()
  before = workshop.draft
  match await worker.run(() => before.filled()) {
    some(some(after)) if after == before => hand.say("Every route is a word already.")
    some(some(after)) => workshop.adopt(before, after)
    some(none) => hand.say("There's no way to make every route a word. Change a letter or a track.")
    none => hand.say("Fill couldn't start. Check your connection, and try again.")
  }
}

pub fn stop() { fill.stop() }

// The answer would be to a question that the maker is no longer asking.
task stop_on_change {
  restart on workshop.draft, workshop.is_open

  stop()
}

// The numbered puzzles' save, which also says whether the sound is off.
import json { Json }
import ./attempt { Attempt, Event }

pub type Progress {
  pub readonly last_opened: Int = 1,
  pub readonly attempts: Map<Int, Attempt> = Map(),
  pub is_muted: Bool = false,
}

pub Progress is Json

pub fn Progress.new() -> Progress { Progress {} }

pub fn Progress.attempt(self, number: Int) -> Attempt { @attempts.get(number) else Attempt {} }

// A puzzle that has only been opened gets no entry.
pub fn Progress.record(edit self, number: Int, event: Event) {
  claim @attempt(number) == (old @attempt(number)).after(event)
  claim @last_opened == if event.is_visit() { number } else { old @last_opened }
  claim every other: Int {
    other == number or @attempts.get(other) == (old @attempts).get(other)
  }

  if event != :opened { @attempts[number] = @attempt(number).after(event) }
  if event.is_visit() { @last_opened = number }
}

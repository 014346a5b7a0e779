// The list of routes, as they read now.
import icons { Icon }
import ../rules/board { Reading }
import ../rules/words { capital }
import ../scene
import ./tile { hue_of }

fn describe(turn: Int, reading: Reading) -> Text {
  letters =
    reading.spelling.map(letter => if letter is some(tile) { capital(tile) } else { "blank" })
  state = match reading.verdict {
    :word => "a word"
    :open => "unfinished"
    :dull(from) => "dull from letter {from + 1}"
  }

  "Route {turn + 1}: {letters.join(" ")}, {state}"
}

pub view Routes(edit pointed_turn: Int?, current_turn: Int?, on.choose: Int) {
  live ringing = scene.readings.count(reading => reading.verdict == :word)

  <h2>"Routes" <small>"{@ringing} of {scene.readings.size} ring"</small></h2>
  <ol class.many={scene.readings.size > 10}>
    for turn, reading in scene.readings key turn {
      <li
        on.pointerenter={if not event.touch { @pointed_turn = turn }}
        on.pointerleave={@pointed_turn = none}
      >
        <Route
          turn={turn}
          reading={reading}
          is_current={turn == current_turn}
          on.choose={on.choose(turn)}
        />
      </li>
    }
  </ol>
}

view Route(turn: Int, reading: Reading, is_current: Bool, on.choose) {
  <button
    class="plain route"
    class.word={reading.verdict == :word}
    aria-label={describe(turn, reading)}
    aria-current={if is_current { "true" } else { none }}
    on.click={on.choose()}
  >
    for at, letter in reading.spelling key at {
      if letter is some(tile) {
        <b class.dull={reading.verdict.is_dull_at(at)} style.color="hsl({hue_of(tile)} 72% 80%)">
          {capital(tile)}
        </b>
      } else {
        <b class="bare">"·"</b>
      }
    }
    match reading.verdict {
      :word => <Icon name={icons.music}/>
      :dull(_) => <Icon name={icons.x}/>
      :open => {}
    }
  </button>
}

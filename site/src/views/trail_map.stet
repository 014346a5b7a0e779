// A dialog that shows the trail's puzzles and the made ones, each with a sketch of its staircase.
import icons { Icon }
import widgets/dialog
import ../game
import ../hand
import ../rules/bar_shape { Rect }
import ../rules/layout
import ../rules/levels { Level }
import ../rules/staircase { Staircase }
import ../rules/trail
import ../saves
import ../workshop
import ./copy_link { CopyLink }

pub view TrailMap(on.close, on.struck_words) {
  live trail_levels = List.filled_by(trail.clearings.size, at => levels.level(at + 1))
  live solved_count = @trail_levels.count(level => saves.was_solved(level.id))

  fn choose(level: Level) {
    hand.visit(level)
    on.close()
  }

  <dialog.Dialog class="map" aria-label="The trail" on.close={on.close()}>
    <header>
      <h2>"The trail"</h2>
      <p>"{@solved_count} of {@trail_levels.size} solved"</p>
      <button class="ghost icon" aria-label="Close" on.click={on.close()}>
        <Icon name={icons.x}/>
      </button>
    </header>
    <ol>
      for level in @trail_levels key level.id {
        <li>
          <Card level={level} on.choose={choose(level)}/>
        </li>
      }
    </ol>
    <footer>
      <p>"Beyond the old oak, new staircases grow by themselves."</p>
      <button on.click={choose(levels.level(saves.next_wild()))}>
        <Icon name={icons.trees}/>"Into the wildwood"
      </button>
    </footer>
    <MadePuzzles on.choose={choose(value)}/>
    <footer class="tastes">
      <p>"Is there a word that you'd rather not hear?"</p>
      <button on.click={on.struck_words()}><Icon name={icons.strikethrough}/>"Struck words"</button>
    </footer>
  </dialog.Dialog>
}

view MadePuzzles(on.choose: Level) {
  live made_levels = saves.made_levels()

  action ask_to_remove(code: Text, name: Text) {
    skip if running

    is_sure = await dialog.confirm(
      "Remove “{name}”?",
      detail: "Your progress in it goes too. Its link will still open it.",
      accept: "Remove",
      is_destructive: true,
    )

    if is_sure { hand.remove_puzzle(code) }
  }

  <section aria-label="Made puzzles" tabindex="-1">
    <header>
      <h2>"Made puzzles"</h2>
      <button class="primary" on.click={workshop.enter()}>
        <Icon name={icons.hammer}/>"Workshop"
      </button>
    </header>
    if @made_levels.is_empty() {
      <p>"Puzzles that you make, or open from a link, are kept here."</p>
    }
    <ol class="made">
      for level in @made_levels key level.id {
        :made(code) = level.id else continue
        <li>
          <Card level={level} on.choose={on.choose(level)}/>
          <div class="errands">
            <CopyLink class="ghost small" aria-label="Copy link to {level.name}" code={code}/>
            <button
              class="ghost small icon"
              aria-label="Remove {level.name}"
              on.click={ask_to_remove(code, level.name)}
            >
              <Icon name={icons.trash_2}/>
            </button>
          </div>
        </li>
      }
    </ol>
  </section>
}

view Card(level: Level, on.choose) {
  live is_solved = saves.was_solved(level.id)

  <button
    class="plain clearing"
    class.solved={@is_solved}
    aria-label={if @is_solved { "{level.name}, solved" } else { level.name }}
    aria-current={if level.id == game.level.id { "true" } else { none }}
    on.click={on.choose()}
  >
    <Sketch staircase={level.puzzle.staircase}/>
    <strong dir="auto">
      if level.id is :numbered(number) { "{number}. {level.name}" } else { {level.name} }
    </strong>
    <small>
      if @is_solved { "♪ Solved" } else { "{level.puzzle.routes.size} routes" }
    </small>
  </button>
}

const face: Rect = bar_shape.face(bar_shape.bare_length)

// It's drawn small, so its bars have rounder corners.
view Sketch(staircase: Staircase) {
  <svg viewBox="0 0 {layout.width} {layout.ground_y(staircase)}" aria-hidden="true">
    <path d={layout.tracks(staircase).map(track => track.path(staircase)).join(" ")}/>
    for bar in 0..staircase.bars.size {
      center = layout.center(staircase, bar)
      <rect
        x={center.x + face.x}
        y={center.y + face.y}
        width={face.width}
        height={face.height}
        rx="16"
      />
    }
  </svg>
}

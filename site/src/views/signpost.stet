// The title, the puzzle's name and clue, and the ways to another puzzle.
import icons { Icon }
import widgets/tooltips
import ../game
import ../hand
import ../rules/made { is_blank }
import ../saves
import ./help { Help }
import ./struck_words { StruckWords }
import ./trail_map { TrailMap }

type Overlay = map | struck_words | help

pub view Signpost() {
  var overlay: Overlay? = none

  live is_clue_misleading = not is_blank(game.level.clue) and game.vocabulary.lacks_a_clue_word()

  <header class="panel">
    <h1><small>"The Forest"</small> " Xylophone"</h1>
    <div class="place">
      <Step label="Previous puzzle" offset={-1}/>
      <hgroup>
        <p>
          if game.level.id is :numbered(number) { "Puzzle {number}" } else { "From the workshop" }
          if saves.was_solved(game.level.id) { " · solved" }
        </p>
        <h2 dir="auto">{game.level.name}</h2>
      </hgroup>
      <Step label="Next puzzle" offset={1}/>
    </div>
    if not game.level.clue.is_empty() { <p class="clue" dir="auto">{game.level.clue}</p> }
    if @is_clue_misleading {
      <p class="warning">
        "The clue was written for a word that you've struck, but there's another answer."
      </p>
    }
    if not game.vocabulary.spared.is_empty() {
      <p class="spared">
        "This one can't be done without {game.vocabulary.spared.size} of your struck words,"
        if game.vocabulary.spared.size == 1 {
          " so it counts here."
        } else {
          " so they count here."
        }
      </p>
    }
    <nav aria-label="Menu">
      <button class="ghost" aria-label="Trail" on.click={@overlay = :map}>
        <Icon name={icons.map}/><span>"Trail"</span>
      </button>
      <button class="ghost" aria-label="How to play" on.click={@overlay = :help}>
        <Icon name={icons.book_open}/><span>"How to play"</span>
      </button>
      <MuteButton/>
    </nav>
  </header>
  <tooltips.Tooltips/>
  if @overlay == :map {
    <TrailMap on.close={@overlay = none} on.struck_words={@overlay = :struck_words}/>
  }
  if @overlay == :struck_words { <StruckWords on.close={@overlay = none}/> }
  if @overlay == :help { <Help on.close={@overlay = none}/> }
}

view Step(label: Str, offset: Int) {
  live target = game.level.neighbor(offset)

  <button
    class="ghost icon"
    aria-label={label}
    data-tip={label}
    disabled={@target is none}
    on.click={if @target is some(number) { hand.walk_to(number) }}
  >
    <Icon name={if offset < 0 { icons.chevron_left } else { icons.chevron_right }}/>
  </button>
}

view MuteButton() {
  live label = if saves.is_muted { "Turn the sound on" } else { "Turn the sound off" }

  <button
    class="ghost icon"
    aria-label={@label}
    data-tip={@label}
    on.click={saves.set_muted(not saves.is_muted)}
  >
    <Icon name={if saves.is_muted { icons.volume_x } else { icons.volume_2 }}/>
  </button>
}

// The rack of tiles, and the line of advice above it.
import icons { Icon }
import ../dragging
import ../filling
import ../game
import ../hand
import ../rules/board { Reading }
import ../rules/words { Letter, capital }
import ../scene
import ../workshop
import ./tile { LooseTile }

// What the hand has to say, which comes before any advice on the routes.
live prompt: Text? = match (hand.remark, hand.picked) {
  (some(text), _) => text
  (none, some(:tile(tile))) => "Now choose a bar for {capital(tile)}."
  (none, some(:bar(_))) => "Now choose a tile for this bar."
  (none, none) => none
}

live first_complaint = scene.readings.filter_map(reading => complaint(reading)).first()

fn puzzle_advice() -> Text {
  if game.is_solved { return "Every route rings!" }
  if @first_complaint is some(text) { return text }
  if game.is_bare {
    return "Put a tile on each bar, so that every route down spells a word."
  }

  "No route is dull yet. {game.board.rack().size.with_noun("tile", "tiles")} to go."
}

fn draft_advice() -> Text {
  if filling.is_filling { return "Looking for words…" }
  if scene.readings.is_empty() { return "Turn on a track from the hopper to begin." }
  if scene.readings.find_where(reading => reading.route.size < 3) is some(turn) {
    return "Route {turn + 1} is too short. A word needs at least three bars."
  }

  if @first_complaint is some(text) { return text }
  if workshop.is_bare {
    return "Put a letter on each bar, or let Fill find some words."
  }

  bare_count = scene.letters.count(letter => letter is none)
  if bare_count > 0 {
    return "No route is dull yet. {bare_count.with_noun("bar", "bars")} to go."
  }

  if scene.readings.size == 1 { return "That's a word. Now add a second route." }
  "Every route is a word. Now name it, and share it."
}

fn complaint(reading: Reading) -> Text? {
  :dull(from) = reading.verdict else return none
  length = reading.spelling.size
  letters = reading.spelling[..from + 1].map(letter => capital(letter else '_')).join("")
  if from + 1 == length and not letters.has('_') { return "{letters} isn't in the word list." }
  "No listed word of {length} letters begins {letters}."
}

pub view Rack() {
  <div class="rack">
    <div class="advice" class.won={game.is_solved and hand.remark is none}>
      <p role="status">{@prompt else puzzle_advice()}</p>
      if game.is_solved and game.level.neighbor(1) is some(next) {
        <button class="primary" on.click={hand.walk_to(next)}>
          "Walk on"<Icon name={icons.arrow_right}/>
        </button>
      }
      if game.is_solved and game.level.id is :made(_) {
        <button class="primary" on.click={workshop.enter()}>
          <Icon name={icons.hammer}/>"Make one"
        </button>
      }
    </div>
    <div class="slots" class.many={game.puzzle.tiles.size > 10} role="group" aria-label="Tiles">
      for tile in game.puzzle.tiles { <Slot tile={tile}/> }
    </div>
  </div>
}

// The workshop's rack has every letter.
pub view Alphabet() {
  <div class="rack">
    <div class="advice"><p role="status">{@prompt else draft_advice()}</p></div>
    <div class="slots alphabet" role="group" aria-label="Tiles">
      for tile in words.alphabet { <Slot tile={tile}/> }
      <button class="plain slot away" aria-label="Rub out" on.click={hand.tap_eraser()}>
        <Icon name={icons.delete}/>
      </button>
    </div>
  </div>
}

view Slot(tile: Letter) {
  live is_away = scene.bar_of(tile) is not none
  live recalls = scene.bar_recalled_from(tile) is not none
  live action_name = if @recalls { "Take back" } else if @is_away { "Move" } else { "Tile" }

  <button
    class="plain slot"
    class.lifted={dragging.carried_tile == tile}
    class.away={@is_away}
    aria-label="{@action_name} {capital(tile)}"
    aria-pressed={not @recalls and hand.picked == :tile(tile)}
    on.pointerdown={dragging.begin(event, if @recalls { none } else { tile })}
    on.pointermove={}
    on.click={if dragging.is_tap(event) { hand.tap_slot(tile) }}
  >
    if @is_away { {capital(tile)} } else { <LooseTile tile={tile}/> }
  </button>
}

pub view CarriedTile() {
  if dragging.carried is some(carried) {
    <div class="carried" style.left="{carried.at.x}px" style.top="{carried.at.y}px">
      <LooseTile tile={carried.tile}/>
    </div>
  }
}

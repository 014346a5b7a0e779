// The rack of tiles, and the line of advice above it.
import icons { Icon }
import ../dragging
import ../game
import ../hand
import ../rules/board { Reading }
import ../rules/words { Letter, capital }
import ./tile { LooseTile }

live advice = match (hand.remark, hand.picked) {
  (some(text), _) => text
  (none, some(:tile(tile))) => "Now choose a bar for {capital(tile)}."
  (none, some(:bar(_))) => "Now choose a tile for this bar."
  (none, none) => standing()
}

fn standing() -> Text {
  if game.is_solved { return "Every route rings!" }
  if game.readings.filter_map(reading => complaint(reading)).first() is some(text) { return text }
  if game.is_bare {
    return "Put a tile on each bar, so that every route down spells a word."
  }

  "No route is dull yet. {game.board.rack().size.with_noun("tile", "tiles")} to go."
}

fn complaint(reading: Reading) -> Text? {
  :dull(from) = reading.verdict else return none
  length = reading.spelling.size
  letters = reading.spelling[..from + 1].map(letter => capital(letter else '_')).join("")
  if from + 1 == length and not letters.has('_') { return "{letters} isn't in the word list." }
  "No listed word of {length} letters begins {letters}."
}

pub view Rack() {
  <div class="rack">
    <div class="advice" class.won={game.is_solved}>
      <p role="status">{@advice}</p>
      if game.is_solved and game.level.neighbor(1) is some(next) {
        <button class="primary" on.click={hand.walk_to(next)}>
          "Walk on"<Icon name={icons.arrow_right}/>
        </button>
      }
    </div>
    <div class="slots" role="group" aria-label="Tiles">
      for tile in game.puzzle.tiles { <Slot tile={tile}/> }
    </div>
  </div>
}

view Slot(tile: Letter) {
  live is_away = game.board.bar_of(tile) is not none

  <button
    class="plain slot"
    class.lifted={dragging.carried_tile == tile}
    class.away={@is_away}
    aria-label={if @is_away { "Take back {capital(tile)}" } else { "Tile {capital(tile)}" }}
    aria-pressed={not @is_away and hand.picked == :tile(tile)}
    on.pointerdown={dragging.begin(event, if @is_away { none } else { tile })}
    on.pointermove={}
    on.click={if dragging.is_tap(event) { hand.tap_slot(tile) }}
  >
    if @is_away { {capital(tile)} } else { <LooseTile tile={tile}/> }
  </button>
}

pub view CarriedTile() {
  if dragging.carried is some(carried) {
    <div class="carried" style.left="{carried.at.x}px" style.top="{carried.at.y}px">
      <LooseTile tile={carried.tile}/>
    </div>
  }
}

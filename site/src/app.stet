// The Forest Xylophone. This file lays out the page, rules/ has the game's rules, and views/ draws
// it.
import icons { Icon }
import widgets/dialog
import ./address
import ./dragging
import ./game
import ./hand
import ./rolling
import ./saves
import ./speaker { BrowserSpeaker, Speaker }
import ./views/forest { Forest }
import ./views/rack { CarriedTile, Rack }
import ./views/routes { Routes }
import ./views/signpost { Signpost }
import ./views/stage { Stage }
import ./views/workshop_screen { WorkshopScreen }
import ./workshop

with Speaker = BrowserSpeaker {}

// Every sound goes through the one function that looks at the mute button.
claim never uses Speaker.play except [rolling.play]

// Another tab may have played this puzzle, so no move is saved over a board that it hasn't read.
claim before saves.record(_, event) { event is not :played(_) or saves.board_of called }
claim before workshop.save() { workshop.saved_draft called }

// A made puzzle and its progress only go once the player has said so.
claim before saves.remove_from_map(_) { dialog.confirm returned true }

fn press_key(event: KeyEvent) {
  if event.in_text_field { return }
  if event.key == "Escape" {
    hand.let_go()
    dragging.cancel()
  } else {
    hand.press(event, none)
  }
}

view Page() {
  <main
    class="dark"
    class.workshop={workshop.is_open}
    on.keydown={press_key(event)}
    on.pointermove={dragging.follow(event)}
    on.pointerup={dragging.finish(event)}
    on.pointercancel={dragging.cancel()}
  >
    <Forest is_sunny={game.is_solved and not workshop.is_open}/>
    if workshop.is_open { <WorkshopScreen/> } else { <Clearing/> }
    <CarriedTile/>
    <dialog.ConfirmDialog/>
  </main>
}

view Clearing() {
  var pointed_turn: Int? = none

  <Signpost key={address.links_followed}/>
  <div class="scene"><Stage key={game.level.id} pointed_turn={@pointed_turn}/></div>
  <Rack/>
  <section class="panel desk">
    <Routes
      pointed_turn={edit @pointed_turn}
      current_turn={rolling.turn}
      on.choose={rolling.roll_one(value)}
    />
    <Tools/>
  </section>
}

view Tools() {
  <div class="tools">
    <button
      class="primary"
      on.click={if rolling.is_rolling { rolling.stop() } else { rolling.roll_all() }}
    >
      <Icon name={if rolling.is_rolling { icons.square } else { icons.play }}/>
      if rolling.is_rolling { "Stop" } else { "Roll the balls" }
    </button>
    <button disabled={game.is_solved} on.click={hand.ask_owl()}>
      <Icon name={icons.feather}/>"Hint"
    </button>
    <button disabled={not game.can_undo} on.click={game.take_back()}>
      <Icon name={icons.undo_2}/>"Undo"
    </button>
    <button disabled={game.is_bare} on.click={game.clear()}>
      <Icon name={icons.eraser}/>"Clear"
    </button>
  </div>
}

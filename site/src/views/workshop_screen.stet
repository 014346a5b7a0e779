// Lays out the workshop.
import icons { Icon }
import ../filling
import ../workshop
import ./bench { Bench }
import ./rack { Alphabet }
import ./routes { Routes }
import ./sharing { Sharing }

pub view WorkshopScreen() {
  var pointed_turn: Int? = none
  var chosen_turn: Int? = none

  // The routes are numbered afresh when a track changes.
  task forget_route {
    restart on workshop.draft.is_on

    @chosen_turn = none
  }

  <header class="panel">
    <button class="ghost" aria-label="Back to the forest" on.click={workshop.leave()}>
      <Icon name={icons.chevron_left}/><span>"Back to the forest"</span>
    </button>
    <h1>"The Workshop"</h1>
    <p>"Turn tracks on and off at their knobs, and letter the bars."</p>
  </header>
  <div class="scene"><Bench lit_turn={@pointed_turn else @chosen_turn}/></div>
  <Alphabet/>
  <section class="panel desk">
    // The tools come first, so that they stay put as routes come and go.
    <div class="tools">
      <button
        class="primary"
        on.click={if filling.is_filling { filling.stop() } else { filling.fill() }}
      >
        if filling.is_filling {
          <span class="spinner"></span>"Stop"
        } else {
          <Icon name={icons.wand_sparkles}/>"Fill"
        }
      </button>
      <button disabled={not workshop.can_undo} on.click={workshop.take_back()}>
        <Icon name={icons.undo_2}/>"Undo"
      </button>
      <button disabled={workshop.is_bare} on.click={workshop.clear()}>
        <Icon name={icons.eraser}/>"Clear"
      </button>
    </div>
    <Routes
      pointed_turn={edit @pointed_turn}
      current_turn={@chosen_turn}
      on.choose={@chosen_turn = if @chosen_turn == value { none } else { value }}
    />
  </section>
  <Sharing/>
}

// The Forest Xylophone. This file lays out the page, rules/ has the game's rules, and views/ draws
// it.
import icons { Icon }
import ./game
import ./hand
import ./views/forest { Forest }
import ./views/rack { Rack }
import ./views/routes { Routes }
import ./views/stage { Stage }

view Page() {
  <main class="dark" on.keydown={hand.press(event, none)}>
    <Forest/>
    <header class="panel">
      <h1>"The Forest Xylophone"</h1>
    </header>
    <div class="scene"><Stage/></div>
    <Rack/>
    <section class="panel desk">
      <Routes/>
      <Tools/>
    </section>
  </main>
}

view Tools() {
  <div class="tools">
    <button disabled={not game.can_undo} on.click={game.take_back()}>
      <Icon name={icons.undo_2}/>"Undo"
    </button>
    <button disabled={game.is_bare} on.click={game.clear()}>
      <Icon name={icons.eraser}/>"Clear"
    </button>
  </div>
}

// The Forest Xylophone. This file lays out the page, rules/ has the game's rules, and views/ draws
// it.
import ./views/forest { Forest }
import ./views/stage { Stage }

view Page() {
  <main class="dark">
    <Forest/>
    <header class="panel">
      <h1>"The Forest Xylophone"</h1>
    </header>
    <div class="scene"><Stage/></div>
  </main>
}

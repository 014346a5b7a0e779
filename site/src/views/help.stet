// A dialog that gives the rules.
import widgets/dialog
import ../rules/words

const word_count: Int = words.listed.size

pub view Help(on.close) {
  <dialog.Dialog aria-label="How to play" on.close={on.close()}>
    <h2>"How to play"</h2>
    <p>"Put a tile on each bar, so that every route from the hopper to a bowl spells a word."</p>
    <ul>
      <li>
        <b>"Bars are shared. "</b>
        "Where routes cross the same bar, they all use its letter."
      </li>
      <li>
        <b>"Roll, and listen. "</b>
        "The brass switches count the balls and flip, so that each route is played in turn."
        " Choose a route in the list to hear it alone."
      </li>
      <li>
        <b>"A broken route goes dull "</b>
        "from the first letter that no word of its length could continue with."
        " Until then, a bare bar just ticks."
      </li>
      <li>
        <b>"It can always be done, "</b>
        "and any of the {word_count.with_commas()} listed words will do."
        " If you're stuck, ask the owl for a hint."
      </li>
      <li>
        <b>"Strike out a word "</b>
        "under Struck words on the trail map, and it won't count unless a puzzle can't be done without it."
      </li>
      <li>
        <b>"Make your own "</b>
        "in the workshop, which is on the trail map, and send it to a friend as a link."
      </li>
    </ul>
    <p class="muted">
      "Drag a tile to a bar, or tap one and then the other. Tap its empty slot in the rack to take it back."
      " Or just type, with the arrow keys to move between bars and Backspace to rub out."
    </p>
    <footer><button class="primary" on.click={on.close()}>"Back to the forest"</button></footer>
  </dialog.Dialog>
}

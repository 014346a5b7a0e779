// A dialog in which the player strikes words out of the list, and brings them back.
import icons { Icon }
import widgets/dialog
import ../striking

pub view StruckWords(on.close) {
  var typed = ""
  var report = ""

  live struck = striking.struck.in_order()

  fn strike() {
    word = striking.strike(@typed) catch refusal {
      @report = match refusal {
        :not_listed if @typed.is_blank() => "Type a word first."
        :not_listed => "That isn't in the word list."
        :already_struck => "That word is struck already."
      }

      return
    }

    @typed = ""
    @report = "{word.upper_ascii()} is struck."
  }

  fn bring_back(word: Str) {
    @report = "{word.upper_ascii()} is back."
    striking.bring_back(word)
  }

  <dialog.Dialog class="struck" aria-label="Struck words" on.close={on.close()}>
    <header>
      <h2>"Struck words"</h2>
      <button class="ghost icon" aria-label="Close" on.click={on.close()}>
        <Icon name={icons.x}/>
      </button>
    </header>
    <p>"A struck word doesn't ring, unless a puzzle can't be done without it."</p>
    <form on.submit={strike()}>
      <input
        aria-label="Word to strike"
        placeholder="Word to strike"
        autofocus
        autocomplete="off"
        autocapitalize="none"
        spellcheck="false"
        value={edit @typed}
        on.input={@report = ""}
      />
      <button class="primary">"Strike"</button>
    </form>
    <p class="report" aria-live="polite">{@report}</p>
    // This takes the focus when a row's button goes.
    <div class="words" tabindex="-1">
      if @struck.is_empty() { <p>"No word is struck."</p> }
      <ul>
        for word in @struck {
          <li>
            <b>{word.upper_ascii()}</b>
            <button
              class="ghost"
              aria-label="Bring back {word.upper_ascii()}"
              on.click={bring_back(word)}
            >
              <Icon name={icons.undo_2}/>"Bring back"
            </button>
          </li>
        }
      </ul>
    </div>
  </dialog.Dialog>
}

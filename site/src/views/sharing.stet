// The draft's name and clue, and its link or else what it lacks.
import icons { Icon }
import ../address
import ../rules/made { Flaw, Made, default_name, longest_clue, longest_name }
import ../saves
import ../workshop
import ./copy_link { CopyLink }

type Standing = ready(code: Text) | flawed(Flaw)

live standing = standing_now()

fn standing_now() -> Standing {
  puzzle = Made.of(workshop.draft, workshop.name, workshop.clue) catch flaw { return :flawed(flaw) }

  :ready(puzzle.code())
}

fn explain(flaw: Flaw) -> Text {
  match flaw {
    :too_few_routes => "To be shared, it needs at least two routes."
    :bare_bar => "To be shared, it needs a letter on every bar."
    :unlisted_word => "To be shared, every route has to be a listed word."
    :long_name => "To be shared, it needs a name of {longest_name} characters or fewer."
    :long_clue => "To be shared, it needs a clue of {longest_clue} characters or fewer."
  }
}

pub view Sharing() {
  <section class="panel sharing" aria-label="Sharing">
    <Field
      label="Name"
      text={workshop.name}
      longest={longest_name}
      placeholder={default_name}
      on.retype={workshop.set_name(value)}
    />
    <Field
      label="Clue"
      text={workshop.clue}
      longest={longest_clue}
      placeholder="A nudge for your friends"
      on.retype={workshop.set_clue(value)}
    />
    <p class="verdict" class.ready={@standing is :ready(_)} aria-live="polite">
      if @standing is :flawed(flaw) { {explain(flaw)} } else { "It's ready to share." }
    </p>
    if @standing is :ready(code) {
      <div class="errands">
        <CopyLink
          key={code}
          class="copy"
          code={code}
          is_shown={true}
          on.press={saves.add_to_map(code)}
        />
        <button class="primary" on.click={address.follow(code)}>
          <Icon name={icons.play}/>"Play it"
        </button>
      </div>
    }
  </section>
}

// It has no maxlength, since a browser would count an emoji as two characters.
view Field(label: Str, text: Str, longest: Int, placeholder: Str, on.retype: Text) {
  live is_over = text.char_count() > longest

  <label>
    <span>{label}<small class.over={@is_over}>"{text.char_count()} of {longest}"</small></span>
    <input
      aria-label={label}
      aria-invalid={@is_over}
      dir="auto"
      autocomplete="off"
      placeholder={placeholder}
      value={text}
      on.input={on.retype(value)}
    />
  </label>
}

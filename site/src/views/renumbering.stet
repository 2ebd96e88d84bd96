// The question that Renumber asks. It's beside the map and not over it, so the new numbers show.
import ../drawing/sheet
import ../state/renumberer

pub view RenumberingBar(name: Str) {
  <section aria-label="Renumber {name}">
    <div class="segmented" role="group" aria-label="Where the numbers start">
      for i, choice in renumberer.choices {
        <button
          autofocus={i == 0}
          aria-pressed={choice == renumberer.picked}
          on.click={renumberer.pick(choice.start)}
        >
          {choice.start.label}
        </button>
      }
    </div>
    <p role="status">
      match renumberer.changed_count {
        none => "How should {name} be numbered?"
        some(0) => "Nothing would change."
        some(count) => "{count.with_noun("home", "homes")} would change, as the map shows."
      }
    </p>
    <div class="answers">
      <button
        class="primary"
        disabled={renumberer.changed_count is none | some(0)}
        on.click={renumberer.agree()}
      >
        "Renumber"
      </button>
      <button on.click={renumberer.cancel()}>"Cancel"</button>
    </div>
  </section>
}

// A badge on each end of the street, or where a ring starts. The chosen one points the way.
pub view StartBadges() {
  for choice in renumberer.choices.sorted_by(choice => choice == renumberer.picked) {
    <g class="start" transform="translate({sheet.center(choice.first.from).text()})">
      if choice == renumberer.picked {
        <path d="M11 -12L33 0L11 12Z" transform="rotate({sheet.heading(choice.first)})"/>
      }
      <circle r="17"/>
      <text>{choice.start.initials}</text>
    </g>
  }
}

// Where Loki puts a trap together from the parts at hand.
import ../art/pieces { PartPicture }
import ../rules/ashes
import ../rules/foresight { has_tried }
import ../rules/parts { Kind, Part, of_kind }
import ../rules/saga { Saga }
import ../rules/traps { Trap, assemble }
import ../words/phrases { capitalized, listed, the_parts, the_shapes }
import ./tokens { Tokens }

pub view Bench(saga: Saga, edit chosen: List<Part>, on.imagine: Trap) {
  live draft = assemble(@chosen)

  fn fit(part: Part) {
    @chosen = @chosen.filter(other => other.kind != part.kind) + [part]
  }

  <section class="bench" aria-labelledby="bench-title">
    <header>
      <h3 id="bench-title">"Imagine a trap"</h3>
      <p class="remaining">
        if saga.traps_left() == 0 {
          "No time left tonight"
        } else {
          "Time for {saga.traps_left().with_noun("more trap", "more traps")} tonight"
        }
      </p>
    </header>
    <div class="kinds">
      for kind in Kind.all {
        <div class="kind" role="group" aria-label={kind.name}>
          <h4>{kind.name}</h4>
          for part in of_kind(saga.camp().parts, kind) {
            <Tile saga={saga} part={part} chosen={@chosen} on.choose={fit(part)}/>
          }
        </div>
      }
    </div>
    <footer>
      <p class="advice" role="status">{advice(saga, @chosen)}</p>
      <button
        class="primary"
        disabled={@draft.map(trap => saga.objection(trap) is not none) else true}
        on.click={if @draft is some(trap) { on.imagine(trap) }}
      >
        "Imagine it"
      </button>
    </footer>
  </section>
}

view Tile(saga: Saga, part: Part, chosen: [Part], on.choose) {
  live is_chosen = chosen.has(part)

  <button
    class="plain tile"
    data-part={part.name}
    aria-label={part.label}
    aria-describedby="flaws-{part.name} owner-{part.name}"
    aria-pressed={@is_chosen}
    on.click={on.choose()}
  >
    <PartPicture part={part}/>
    <b>{capitalized(part.label)}</b>
    <small id="flaws-{part.name}">
      if not has_tried(saga, part) {
        <i>"untried"</i>
      } else if saga.rules.holds_in_net(part, chosen) {
        "holds in a net"
      } else {
        "slipped by " <Tokens shapes={part.slipped_by()} seen={saga.gods.seen}/>
      }
    </small>
    <span id="owner-{part.name}">
      if not saga.gods.parts.has(part) { <span class="secret">"secret"</span> }
    </span>
  </button>
}

// Says what is missing from the trap, what imagining it would cost, or what it has shown.
fn advice(saga: Saga, chosen: [Part]) -> Text {
  draft = assemble(chosen)
  if saga.tonight().first_where(vision => draft == vision.trap) is some(vision) {
    runaways = capitalized(the_shapes(vision.trap.slipped_by(saga.rules)))
    if vision.trap.is_net(saga.rules) {
      return "{runaways} slipped the net’s weight. The fire left its pattern, and all four parts."
    }

    return "{runaways} slipped it. The fire left {the_parts(vision.clues)}."
  }

  if saga.traps_left() == 0 { return "The sky is turning gray. It is time to flee." }
  trap = draft else {
    missing = Kind.all.filter(kind => of_kind(chosen, kind).is_empty())
    return "Choose {listed(missing.map(kind => "a {kind.name}"))}."
  }

  if trap.is_net(saga.rules) {
    return "This is a net. Only its weight can be slipped, and the gods will find all of it in the ash."
  }

  if saga.objection(trap) == :net_first {
    return "At the Falls, your first trap must be a net. Choose the linen twine and the drawstring."
  }

  clue = ashes.clue(trap, saga.gods.parts)
  if saga.gods.parts.has(clue) {
    "The gods have all these parts. The {clue.label} will be left, and become their newest find."
  } else {
    "The fire will leave the {clue.label}, and the gods will learn that secret."
  }
}

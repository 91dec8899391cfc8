// Where Loki picks the shape in which to flee.
import ../art/beasts { ShapePicture }
import ../rules/foresight { Outlook, outlook }
import ../rules/road { nights }
import ../rules/saga { Saga }
import ../rules/shapes { Shape }
import ../words/phrases { as_shape, capitalized }
import ./tokens { Tokens }

pub view Ways(saga: Saga, edit considered: Shape?, on.flee: Shape) {
  live is_cornered = saga.choices().has(:himself)
  live runner: Shape? = if @is_cornered { :himself } else { @considered }
  live can_flee = @runner.map(shape => saga.choices().has(shape)) else false

  <section class="ways" aria-labelledby="ways-title">
    <header>
      <h3 id="ways-title">"Ways out of here"</h3>
      if saga.night() + 1 < nights {
        <div class="tomorrow">
          "Tomorrow"
          <Tokens shapes={saga.camp_on(saga.night() + 1).place.ways_out()} seen={saga.gods.seen}/>
        </div>
      }
    </header>
    <div class="shapes">
      for shape in saga.camp().place.ways_out() {
        <Way
          saga={saga}
          shape={shape}
          is_chosen={@considered == shape}
          on.choose={@considered = shape}
        />
      }
    </div>
    <p class="counsel" role="status">{counsel(saga, @runner)}</p>
    <button
      class="primary"
      disabled={not @can_flee}
      on.click={if @runner is some(shape) { on.flee(shape) }}
    >
      if @runner is some(shape) { "Flee {as_shape(shape)}" } else { "Flee" }
    </button>
  </section>
}

view Way(saga: Saga, shape: Shape, is_chosen: Bool, on.choose) {
  live is_revealed = saga.has_revealed(shape)
  live chances = outlook(saga.gods, shape)

  <button
    class="plain way"
    class.revealed={@is_revealed}
    data-shape={shape.name}
    aria-label={capitalized(shape.label)}
    aria-describedby="chances-{shape.name}"
    aria-pressed={is_chosen}
    on.click={on.choose()}
  >
    <ShapePicture shape={shape}/>
    <b>{capitalized(shape.label)}</b>
    <small id="chances-{shape.name}" class={if @is_revealed { "is-{@chances.name}" } else { "" }}>
      if @is_revealed { {@chances.name} } else { "not revealed" }
    </small>
  </button>
}

fn counsel(saga: Saga, runner: Shape?) -> Text {
  shape = runner else {
    return if saga.choices().is_empty() {
      "You can take a shape only if you see it slip one of tonight’s traps."
    } else if saga.traps_left() == 0 {
      "Pick a shape."
    } else {
      "Pick a shape, or imagine on and leave another clue."
    }
  }

  if shape == :himself {
    return "No shape that suits this place slipped tonight’s traps. You must run as yourself."
  }

  if not saga.has_revealed(shape) {
    return "The {shape.label} hasn’t slipped any of tonight’s traps."
  }

  match outlook(saga.gods, shape) {
    :safe => "The {shape.label} slips every trap that they can build."
    :risky if saga.gods.can_build_net() => "The {shape.label} gets away only if they use a part that is marked in green. In a net, that has to be the weight."
    :risky => "The {shape.label} gets away only if they use a part that is marked in green."
    :doomed => "Every trap that they can build would catch the {shape.label}."
  }
}

// How far Loki has come, and how often he has been caught.
import ./art/beasts { ShapePicture }
import ./rules/road { nights }
import ./rules/saga { Saga, captures_to_bind }
import ./words/phrases { as_shape, capitalized }

pub view Trail(saga: Saga) {
  <div class="trail">
    <ol aria-label="The nine nights">
      for night in 0..nights { <Stop saga={saga} night={night}/> }
    </ol>
    <p class="captures" class.after-chase={saga.phase == :morning}>
      "Caught {saga.captures()} of {captures_to_bind}"
    </p>
  </div>
}

view Stop(saga: Saga, night: Int) {
  live summary = summarize(saga, night)

  <li
    tabindex="0"
    aria-label={@summary}
    data-tip={@summary}
    aria-current={if night == saga.night() { "step" } else { "false" }}
  >
    if saga.mornings.get(night) is some(morning) {
      <span
        class="outcome"
        class.caught={morning.is_capture()}
        class.after-chase={night == saga.night()}
      >
        <ShapePicture shape={morning.shape}/>
      </span>
    } else {
      "{night + 1}"
    }
  </li>
}

// For a night that is still to come, this names the ways out, so that Loki can plan ahead.
fn summarize(saga: Saga, night: Int) -> Text {
  place = saga.camp_on(night).place
  news = if saga.mornings.get(night) is some(morning) {
    "{if morning.is_capture() { "caught" } else { "escaped" }} {as_shape(morning.shape)}"
  } else {
    place.ways_out().map(shape => shape.label).join(", ")
  }

  "{capitalized(place.label)}: {news}"
}

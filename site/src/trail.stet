// How far Loki has come, and how often he has been caught.
import widgets/floating
import ./art/beasts { ShapePicture }
import ./rules/road { nights }
import ./rules/saga { Saga, captures_to_bind }
import ./words/phrases { as_shape, capitalized }

// How a night's words are shown. Stet's tooltips don't open for a finger, so a tap has a tip of its
// own. The nights' tooltips are then off until the mouse or Tab comes to one. Otherwise two nights
// could show at once, or words that were put away could come back, since a tap leaves the focus and
// the hover on its night.
type Tip = tooltips | tapped(night: Int) | put_away

var tip = Tip.tooltips

pub view Trail(saga: Saga) {
  claim never uses Storage

  <div class="trail">
    <ol aria-label="The nine nights">
      for night in 0..nights { <Stop saga={saga} night={night}/> }
    </ol>
    <p class="captures" class.after-chase={saga.phase == :morning}>
      if saga.ending() == :netted {
        "Caught in the net"
      } else {
        "Caught {saga.captures()} of {captures_to_bind}"
      }
    </p>
  </div>
}

view Stop(saga: Saga, night: Int) {
  live summary = summarize(saga, night)

  // An open tooltip doesn't follow its `data-tip`, so new words need a new element.
  <li
    id="night-{night}"
    key={@summary}
    tabindex="0"
    aria-label={@summary}
    data-tip={if @tip == :tooltips { @summary } else { none }}
    aria-current={if night == saga.night() { "step" } else { "false" }}
    on.pointerup={if event.touch or event.pen { @tip = :tapped(night) }}
    on.pointermove={if not (event.touch or event.pen) { @tip = :tooltips }}
    on.keyup={if event.key == "Tab" { @tip = :tooltips }}
  >
    if saga.mornings.get(night) is some(morning) {
      <span
        class="outcome"
        class.caught={morning.is_capture()}
        class.after-chase={night == saga.night()}
      >
        <ShapePicture shape={morning.shape}/>
      </span>
    } else {
      "{night + 1}"
    }
  </li>
}

// This has to be drawn outside the masthead, whose zoom on a wide screen would misplace it.
pub view TappedTip(saga: Saga) {
  claim never uses Storage

  task close_on_press {
    run while @tip is :tapped(_)

    await Window.wait_for_press_outside(".trail li")
    @tip = :put_away
  }

  task close_on_key {
    run while @tip is :tapped(_)

    loop {
      if await Window.wait_for_input(false) { break }
    }

    @tip = :put_away
  }

  if @tip is :tapped(night) {
    <floating.Panel
      id="tapped-tip"
      anchor={:element("#night-{night}")}
      placement={floating.Placement { side: :top, align: :center }}
      key={night}
    >
      <div role="tooltip">{summarize(saga, night)}</div>
    </floating.Panel>
  }
}

// For a night that is still to come, this names the ways out, so that Loki can plan ahead.
fn summarize(saga: Saga, night: Int) -> Text {
  place = saga.camp_on(night).place
  news = if saga.mornings.get(night) is some(morning) {
    "{if morning.is_capture() { "caught" } else { "escaped" }} {as_shape(morning.shape)}"
  } else {
    place.ways_out().map(shape => shape.label).join(", ")
  }

  "{capitalized(place.label)}: {news}"
}

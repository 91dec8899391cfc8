// Following the link that opened the page, and saying why if it wasn't followed.
import browser
import ./game
import ./rules/links { road_given, road_numbered }
import ./save

// `revision` is the save's, as it was when the notice went up.
data Notice { words: Text, revision: Int }

var posted: Notice? = none

// A notice lasts until the next move or new saga, in this tab or another.
pub live notice: Text? = if @posted?.revision == save.revision { @posted?.words } else { none }

fn post(words: Str) { @posted = Notice { words, revision: save.revision } }

// Returns whether the page should turn to the fire, as it does after any start-over.
pub fn follow() -> Bool {
  given = take_road_from_address() else return false
  seed = road_numbered(given) else {
    post("That link names no road.")
    return false
  }

  // A link gives no other sign of what a yes would bring.
  outcome =
    await game.start_over(seed, postscript: " The link that you opened leads to Road {seed}.")
  if outcome.is_overtaken {
    // The other tab's save would take the notice away, if it were heard of later.
    save.catch_up()
    post("The link to Road {seed} wasn’t followed, because another tab changed the save.")
  }

  outcome.turns_to_fire
}

// The road leaves the address, so that a link is followed once, whatever comes of it.
fn take_road_from_address() -> Text? {
  given = try road_given(Window.address())
  address = URL(window.location.href)
  address.search_params.delete("road")
  window.history.replace_state(window.history.state, "", address)
  given
}

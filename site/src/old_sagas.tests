// A saga from before nets had rules reads just as it did then.
import codec
import json
import sha256 { sha256 }
import test_tabs { css, wait }
import ./playing { open_saved }
import ./rules/journal { Journal }

with test_tabs

const freed: Str = embed "rules/old_saves/free.json"
const bound: Str = embed "rules/old_saves/bound.json"

// All that the page says after each of these moves, and then in the saga and in the rules.
fn reading(save: Str) -> Text {
  journal = json.decode<Journal>(save)
  tab = open_saved("")
  var screens = List<Text>()
  for made in 0..=journal.moves.size {
    so_far = json.encode(Journal { ..journal, moves: journal.moves[..made] })
    tab.store(:local, "progress", `{"journal": ` + so_far + "}")
    tab.reload()
    wait(2s)
    expect tab.count(css(".net, .pattern")) == 0
    screens.push(tab.screen())
  }

  for control in ["The saga", "How to play"] {
    tab.click(control)
    expect tab.count(css(".net")) == 0
    screens.push(tab.screen())
  }

  screens.join("\n")
}

// The sums were taken from the last version that had no nets. Both games imagine the linen twine
// with the drawstring.
test "every screen of an old saga says what it always has" {
  set_time_limit(120s)
  (save, sum) = each(
    (freed, "6fff9b230e44dbd7f0f733ba06680b44f8f7db08aa03e537437bbbf7062bf856"),
    (bound, "09bcfba94cd8f98a837e79e8a7fe2a1b4036ebb5e62e8e9b57b32ad99ed21d0a"),
  )

  expect codec.hex(sha256(reading(save))) == sum
}

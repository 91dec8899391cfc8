// A saga from before nets had rules plays and reads just as it did then, and the next has nets.
import codec
import json
import sha256 { sha256 }
import test_tabs { css, wait }
import ./playing {
  chain_trap, choose, fen_net, flee, imagine, open_saved, parts_in, save_of, shapes_in, spend_night,
  text_of, tools_in,
}
import ./rules/journal { Journal }

with test_tabs

const freed: Str = embed "rules/old_saves/free.json"
const bound: Str = embed "rules/old_saves/bound.json"

// All that the page says after each of these moves, and then in the saga and in the rules.
fn reading(save: Str) -> Text {
  journal = json.decode<Journal>(save)
  tab = open_saved("")
  var screens = List<Text>()
  for made in 0..=journal.moves.size {
    tab.store(:local, "progress", save_of(Journal { ..journal, moves: journal.moves[..made] }))
    tab.reload()
    wait(2s)
    expect tab.count(css(".net, .pattern")) == 0
    screens.push(tab.screen())
  }

  for control in ["The saga", "How to play"] {
    tab.click(control)
    expect tab.count(css(".net")) == 0
    screens.push(tab.screen())
  }

  // The road's number and its button came later. They show in the saga, and behind the rules.
  var said = screens.join("\n")
  for state in ["", ", disabled"] {
    added = " Road {journal.seed} [Copy a link to this road{state}]"
    (before, some(after)) = said.cut_text(added) else panic("the saga doesn't name its road")
    said = before + after
  }

  said
}

// The sums were taken from the last version that had no nets. Both games imagine the linen twine
// with the drawstring.
test "every screen of an old saga says what it always has" {
  set_time_limit(120s)
  (save, sum) = each(
    (freed, "6fff9b230e44dbd7f0f733ba06680b44f8f7db08aa03e537437bbbf7062bf856"),
    (bound, "09bcfba94cd8f98a837e79e8a7fe2a1b4036ebb5e62e8e9b57b32ad99ed21d0a"),
  )

  expect codec.hex(sha256(reading(save))) == sum
}

test "an old save with no move is played out without nets, and the road is then tried with them" {
  set_time_limit(120s)
  tab = open_saved(`{"journal": {"seed": 1}, "tools": ["bell"]}`)
  always(
    () => tab.count(css(".warning")) == 0,
    () => {
      spend_night(tab, chain_trap, "Fly")
      imagine(tab, fen_net)
      expect shapes_in(tab, ".runaway") == "salmon seal fly adder crone"
      expect parts_in(tab, ".clue") == "pot"
      flee(tab, "Fly")
    },
  )

  for _ in 0..2 {
    expect parts_in(tab, ".contraption > ") == "rope log honey gate"
    expect text_of(tab, ".captures") == "Caught 1 of 3" and tab.is_visible("Run until nightfall")
    tab.reload()
  }

  wait(2s)
  tab.click("Run until nightfall")
  spend_night(tab, ["iron chain", "driftwood log", "apple", "iron jaws"], "Falcon")
  spend_night(tab, ["iron chain", "clay pot", "gold ring", "bent bough"], "Fly")
  expect text_of(tab, ".ending h3") == "Loki is bound"

  choose(tab, ["Read the saga", "Try this road again", "Erase it"])
  expect parts_in(tab, ".tile") == "rope chain log stones honey gold gate jaws"
  expect text_of(tab, ".warning").starts_with("The net waits")
  expect tools_in(tab).has("bell")
  tab.click("The flight")
  spend_night(tab, chain_trap, "Fly")
  imagine(tab, fen_net)
  expect shapes_in(tab, ".runaway") == "fly"
    and parts_in(tab, ".clue") == "linen pot honey drawstring"
  flee(tab, "Fly")
  expect parts_in(tab, ".contraption > ") == "linen log honey drawstring"
  expect text_of(tab, ".captures") == "Caught in the net"
}

// The rules of the net, as they are played and shown on road 1.
import test_tabs { BrowserTab, css }
import ./playing {
  chain_trap, choose, fen_net, flee, imagine, open_link, open_new_saga, parts_in, shapes_in,
  spend_night, text_of,
}

with test_tabs

const falls_cage: List<Str> = ["linen twine", "river stones", "apple", "bent bough"]
const falls_net: List<Str> = ["linen twine", "river stones", "apple", "drawstring"]

fn reach_fen() -> BrowserTab {
  tab = open_new_saga()
  spend_night(tab, chain_trap, "Fly")
  tab
}

// He is never caught on the way, and imagines no net.
fn reach_falls() -> BrowserTab {
  tab = reach_fen()
  spend_night(tab, ["linen twine", "clay pot", "apple", "bent bough"], "Seal")
  spend_night(tab, ["iron chain", "driftwood log", "herring", "bent bough"], "Hare")
  spend_night(tab, ["bast rope", "clay pot", "gold ring", "drawstring"], "Fly")
  spend_night(tab, ["horsehair", "river stones", "honeycomb", "wicker gate"], "Salmon")
  spend_night(tab, ["horsehair", "driftwood log", "honeycomb", "bent bough"], "Mare")
  spend_night(tab, ["horsehair", "clay pot", "gold ring", "wicker gate"], "Mare")
  spend_night(tab, ["horsehair", "anvil", "gold ring", "bent bough"], "Seal")
  tab
}

fn expect_netted(tab: BrowserTab, morning: Str, shape: Str) {
  expect text_of(tab, "h2").starts_with("The {morning} morning")
  expect text_of(tab, "article h3") == "The {shape} is caught in the net"
  expect text_of(tab, "article p").ends_with("nobody talks his way out of a net.")
  expect tab.count(css(".trail .caught")) == 1 and text_of(tab, ".captures") == "Caught in the net"
  expect tab.count(css(".morning .net")) == 1
  expect tab.count(css(".morning .dragging")) == if morning == "ninth" { 1 } else { 0 }
  expect text_of(tab, "article p").contains("dragged it through the river") == (morning == "ninth")
  expect text_of(tab, ".ending h3") == "Loki is bound in the net"
  expect tab.is_visible("Read the saga") and not tab.is_visible("Run until nightfall")
}

test "the bench says what a net will cost, and then the gods have all of it" {
  tab = reach_fen()
  choose(tab, fen_net)
  expect text_of(tab, ".advice")
    == "This is a net. Only its weight can be slipped, and the gods will find all of it in the ash."
  tab.click("Imagine it")
  expect text_of(tab, ".advice")
    == "The fly slipped the net’s weight. The fire left its pattern, and all four parts."
  expect shapes_in(tab, ".runaway") == "fly"
  expect parts_in(tab, ".clue") == "linen pot honey drawstring"
  expect tab.count(css(".net")) == 1 and tab.count(css(".pattern")) == 1
  expect text_of(tab, ".remaining") == "Time for 2 more traps tonight"
  expect text_of(tab, ".way b") == "Salmon | Seal | Fly | Adder"
  expect text_of(tab, ".way small") == "not revealed | not revealed | risky | not revealed"
  expect text_of(tab, ".find small")
    == "linen twine | iron chain | bast rope | clay pot | driftwood log | honeycomb | drawstring | wicker gate"

  // Its parts count as tried, but their flaws show only once they are out of the net.
  expect text_of(tab, "#flaws-linen, #flaws-honey, #flaws-drawstring")
    == "holds in a net | holds in a net | holds in a net"
  expect shapes_in(tab, ".tile[aria-pressed=true] ") == "fly"
  choose(tab, ["bast rope"])
  expect shapes_in(tab, "#flaws-linen ") == "crone"
    and shapes_in(tab, "#flaws-drawstring ") == "salmon"
}

test "a part holds in a net before the net is whole, and again in the gods' net" {
  tab = open_link(2027)
  choose(tab, ["linen twine", "honeycomb", "drawstring"])
  expect text_of(tab, ".advice") == "Choose a weight."
  expect text_of(tab, "#flaws-linen, #flaws-honey, #flaws-drawstring")
    == "untried | holds in a net | untried"
  expect shapes_in(tab, "#flaws-rope ") == "hare adder"
  expect shapes_in(tab, "#flaws-gate ") == "falcon mare"

  imagine(tab, ["driftwood log"])
  flee(tab, "Mare")
  expect text_of(tab, ".reasons li:has(> i) b") == "Linen twine | Honeycomb | Drawstring"
  expect text_of(tab, ".reasons i") == "holds in a net | holds in a net | holds in a net"
  expect shapes_in(tab, ".reasons li:nth-child(2) ") == "seal mare"
  expect tab.count(css(".dragging")) == 0 and not tab.screen().contains("through the river")
  expect text_of(tab, ".invention h4") == "How we got the net"
}

test "a seal slips the log of the gods' net, and the saga goes on" {
  tab = reach_fen()
  imagine(tab, fen_net)
  imagine(tab, ["bast rope", "clay pot", "apple", "bent bough"])
  expect text_of(tab, ".advice").ends_with("The fire left the apple.")
  expect text_of(tab, ".way small") == "not revealed | risky | risky | risky"
  flee(tab, "Seal")
  expect parts_in(tab, ".contraption > ") == "linen log apple drawstring"
  expect text_of(tab, "article h3") == "The seal slips the driftwood log"
  expect text_of(tab, "article p").contains(
    "Kvasir raked the linen twine, the clay pot, the honeycomb, the drawstring and the apple out of the ashes. A net had left its pattern in the ash"
  )
  expect text_of(tab, ".invention h4") == "How we got the net"
  expect text_of(tab, ".captures") == "Caught 0 of 3" and tab.is_visible("Run until nightfall")
}

test "a net gets no favor in a tie, and a capture in a cage is one of three" {
  tab = reach_fen()
  imagine(tab, fen_net)
  imagine(tab, ["bast rope", "clay pot", "honeycomb", "bent bough"])
  expect text_of(tab, ".advice").ends_with("The fire left the bent bough.")
  flee(tab, "Fly")
  expect text_of(tab, ".reasons p").contains("Of the 18 traps that they could build, 6 tied")
  expect parts_in(tab, ".contraption > ") == "linen log honey bough" and tab.count(css(".net")) == 0
  expect text_of(tab, "article h3") == "The fly is caught"
  expect text_of(tab, ".invention h4") == "How we got the umbrella"
  expect text_of(tab, ".captures") == "Caught 1 of 3" and tab.is_visible("Run until nightfall")
}

test "at the Falls, any trap but a net is refused at no cost" {
  set_time_limit(120s)
  tab = reach_falls()
  save = tab.stored(:local, "progress")
  choose(tab, falls_cage)
  expect text_of(tab, ".advice")
    == "At the Falls, your first trap must be a net. Choose the linen twine and the drawstring."
  expect tab.is_disabled("Imagine it") and tab.stored(:local, "progress") == save
  expect text_of(tab, ".remaining") == "Time for 3 more traps tonight"
  imagine(tab, ["drawstring"])
  expect shapes_in(tab, ".runaway") == "salmon adder"
}

test "after the net at the Falls any trap will do, and the crone goes free" {
  set_time_limit(120s)
  tab = reach_falls()
  imagine(tab, falls_net)
  imagine(tab, falls_cage)
  expect text_of(tab, ".advice").ends_with("The fire left the river stones.")
  expect shapes_in(tab, ".way.revealed") == "salmon seal adder crone"
  flee(tab, "Crone")
  expect parts_in(tab, ".contraption > ") == "linen anvil apple drawstring"
  expect text_of(tab, "article h3") == "The crone slips the anvil"
  expect text_of(tab, ".ending h3") == "Loki goes free"
  tab.click("Read the saga")
  expect text_of(tab, ".tally") == "10 traps imagined · 9 escapes · 9 tools invented"
}

test "a first capture in a net binds him, and a reload doesn't free him" {
  tab = reach_fen()
  imagine(tab, fen_net)
  flee(tab, "Fly")
  for _ in 0..2 {
    expect parts_in(tab, ".contraption > ") == "linen log honey drawstring"
    expect text_of(tab, ".reasons p").contains("Of the 12 traps that they could build, 4 tied")
    expect text_of(tab, ".invention h4") == "How we got the net"
    expect_netted(tab, "second", "fly")
    tab.reload()
  }
}

test "the gods can come by a net that Loki never imagined" {
  set_time_limit(120s)
  tab = open_new_saga()
  spend_night(tab, chain_trap, "Falcon")
  spend_night(tab, ["bast rope", "clay pot", "honeycomb", "drawstring"], "Salmon")
  spend_night(tab, ["iron chain", "driftwood log", "apple", "bent bough"], "Falcon")
  spend_night(tab, ["iron chain", "clay pot", "apple", "drawstring"], "Fly")
  expect text_of(tab, ".captures") == "Caught 0 of 3"
  choose(tab, ["linen twine", "clay pot", "honeycomb", "wicker gate"])
  expect not tab.screen().contains("can build a net")
  tab.click("Imagine it")
  expect parts_in(tab, ".clue") == "linen"
  expect text_of(tab, ".ledger .warning")
    == "The gods can build a net. Only its weight can be slipped, whatever is shown beside the other parts, and a capture in it binds you at once."
  tab.click("Falcon")
  expect text_of(tab, ".counsel").ends_with("marked in green. In a net, that has to be the weight.")
  flee(tab, "Falcon")
  expect shapes_in(tab, ".reasons ") == "seal mare"
  expect parts_in(tab, ".contraption > ") == "linen log apple drawstring"
  expect_netted(tab, "fifth", "falcon")
  tab.click("Read the saga")
  expect text_of(tab, ".epilogue h3") == "Loki is bound in the net"
  expect tab.count(css(".leaf .net")) == 1 and tab.count(css(".epilogue .net")) == 1
  expect not tab.screen().contains("pattern")
}

test "a net binds him on the ninth morning too" {
  set_time_limit(120s)
  tab = reach_falls()
  imagine(tab, falls_net)
  flee(tab, "Salmon")
  expect parts_in(tab, ".contraption > ") == "linen anvil apple drawstring"
  expect text_of(tab, ".reasons p")
    == "It catches 5 of the 5 shapes that they had seen. Of the 144 traps that they could build, 3 tied for best, so they took the newest parts."
  expect_netted(tab, "ninth", "salmon")
}

test "the first night warns of the net, and the rules explain it" {
  tab = open_new_saga()
  expect text_of(tab, ".warning")
    == "The net waits at Franang’s Falls. Your first trap there must be one, and the gods will find all of it."
  tab.click("How to play")
  rules = tab.texts(css("dialog ol p"))
  expect rules[0].contains("Unless it is a net, a shape that slips any one")
  expect rules[1].contains("Each trap but a net leaves one part")
  expect rules[3].starts_with("Fear the net. Any trap with the linen twine and the drawstring")
  expect rules[4].contains("and never out of a net")
}

test "a net can be imagined, and fled from, by keyboard alone" {
  set_time_limit(120s)
  tab = reach_fen()
  for control in fen_net + ["Imagine it", "Fly", "Flee as a fly"] {
    for _ in 0..tab.count(css("button, [tabindex]")) {
      if not tab.is_focused(control) { tab.press("tab") }
    }

    tab.press("enter")
  }

  expect_netted(tab, "second", "fly")
}

import test_tabs
import ../playing {
  choose, flee, imagine, open_old_saga, open_saved, parts_in, rope_trap, shapes_in, spend_night,
  text_of,
}

with test_tabs

test "a trap can't be imagined until it has a part of each kind" {
  tab = open_old_saga()
  expect text_of(tab, ".advice") == "Choose a cord, a weight, a bait and a hinge."
  choose(tab, ["bast rope", "gold ring", "iron chain"])
  expect text_of(tab, ".advice") == "Choose a weight and a hinge."
  expect parts_in(tab, ".contraption > ") == "chain gold"
  expect tab.is_disabled("Imagine it")
}

test "imagining shows which shapes slip, and leaves the part that it warned of" {
  tab = open_old_saga()
  choose(tab, ["iron chain", "river stones", "honeycomb", "wicker gate"])
  expect text_of(tab, ".advice")
    == "The fire will leave the iron chain, and the gods will learn that secret."
  expect shapes_in(tab, ".runaway") == ""
  tab.click("Imagine it")
  expect shapes_in(tab, ".runaway") == "salmon seal falcon fly mare adder"
  expect shapes_in(tab, ".held") == "hare crone"
  expect parts_in(tab, ".clue") == "chain"
  expect text_of(tab, ".advice")
    == "The salmon, the seal, the falcon, the fly, the mare and the adder slipped it. The fire left the iron chain."
}

test "a part's flaws are hidden until it is tried, and it is secret until it is left" {
  tab = open_old_saga()
  expect text_of(tab, "#flaws-stones") == "untried"
  expect shapes_in(tab, "#flaws-rope ") == "hare adder"
  expect text_of(tab, "#owner-chain") == "secret"
  imagine(tab, ["iron chain", "river stones", "honeycomb", "wicker gate"])
  expect shapes_in(tab, "#flaws-stones ") == "salmon adder"
  expect text_of(tab, "#owner-stones") == "secret" and text_of(tab, "#owner-chain") == ""
}

test "the same trap can't be imagined twice, and the night ends after three" {
  tab = open_old_saga()
  imagine(tab, rope_trap)
  expect tab.is_disabled("Imagine it")
  expect text_of(tab, ".remaining") == "Time for 2 more traps tonight"
  imagine(tab, ["iron chain"])
  imagine(tab, ["gold ring"])
  tab.click("iron jaws")
  expect tab.is_disabled("Imagine it")
  expect text_of(tab, ".advice") == "The sky is turning gray. It is time to flee."
  expect text_of(tab, ".remaining") == "No time left tonight"
  expect text_of(tab, ".counsel") == "Pick a shape."
  expect parts_in(tab, ".clue") == "chain log gold"
}

test "the gods' shelves gain only what was left in the ashes, newest first" {
  tab = open_old_saga()
  expect text_of(tab, ".find small") == "bast rope | driftwood log | honeycomb | wicker gate"
  imagine(tab, ["iron chain", "river stones", "gold ring", "iron jaws"])
  imagine(tab, ["wicker gate"])
  expect text_of(tab, ".find small")
    == "iron chain | bast rope | driftwood log | honeycomb | iron jaws | wicker gate"
  expect shapes_in(tab, ".find[data-part=chain] ") == "salmon fly"
}

test "only a shape that has slipped one of tonight's traps can flee" {
  tab = open_old_saga()
  expect tab.is_disabled("Flee")
  tab.click("Hare")
  expect tab.is_disabled("Flee as a hare")
  imagine(tab, rope_trap)
  expect not tab.is_disabled("Flee as a hare")
  tab.click("Fly")
  expect tab.is_disabled("Flee as a fly")
  expect text_of(tab, ".counsel") == "The fly hasn’t slipped any of tonight’s traps."
}

test "the ways out say how they stand against what the gods can build" {
  tab = open_old_saga()
  imagine(tab, ["bast rope", "driftwood log", "gold ring", "iron jaws"])
  expect text_of(tab, ".way b") == "Falcon | Fly | Mare | Hare"
  expect shapes_in(tab, ".tomorrow ") == "salmon seal fly adder"
  expect text_of(tab, ".way small") == "not revealed | doomed | safe | safe"
  imagine(tab, ["iron chain", "wicker gate"])
  expect text_of(tab, ".way small") == "risky | risky | safe | risky"
  tab.click("Mare")
  expect parts_in(tab, ".find.slipped") == "log gate"
}

test "the counsel says what each rating means" {
  tab = open_old_saga()
  imagine(tab, ["bast rope", "driftwood log", "gold ring", "iron jaws"])
  tab.click("Fly")
  expect text_of(tab, ".counsel") == "Every trap that they can build would catch the fly."
  tab.click("Hare")
  expect text_of(tab, ".counsel") == "The hare slips every trap that they can build."
  imagine(tab, ["iron chain", "wicker gate"])
  expect text_of(tab, ".counsel")
    == "The hare gets away only if they use a part that is marked in green."
  expect parts_in(tab, ".find.slipped") == "rope"
}

test "if three traps reveal no way out, Loki runs as himself and is caught" {
  // On this road the second night is in the fen, with parts that none of its shapes can slip.
  tab = open_saved(`{"journal": {"seed": 392}}`)
  spend_night(tab, rope_trap, "Hare")
  imagine(tab, ["linen twine", "anvil", "herring", "iron jaws"])
  imagine(tab, ["horsehair"])
  expect tab.is_disabled("Flee")
  imagine(tab, ["wicker gate"])
  tab.click("Flee in his own skin")
  expect text_of(tab, "article h3") == "The trickster is caught"
  expect shapes_in(tab, ".runner.trapped") == "himself"
}

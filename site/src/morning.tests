import test_tabs { css, open_tab, wait }
import ./playing {
  choose, flee, imagine, open_old_saga, parts_in, reach_second_dawn, rope_trap, shapes_in,
  spend_night, text_of,
}

with test_tabs

test "the example in README.md plays as shown, from the link to the first morning" {
  tab = open_tab("/?road=2027")
  choose(tab, ["To the fire", "bast rope", "river stones", "honeycomb", "wicker gate"])
  expect text_of(tab, ".advice")
    == "The fire will leave the river stones, and the gods will learn that secret."
  tab.click("Imagine it")
  expect text_of(tab, ".way b") == "Falcon | Fly | Mare | Hare"
  expect text_of(tab, ".way small") == "safe | not revealed | safe | safe"
  choose(tab, ["Hare", "Flee as a hare"])
  wait(2s)
  expect text_of(tab, "article h3") == "The hare slips the bast rope"
  expect parts_in(tab, ".contraption > ") == "rope stones honey gate"
  expect text_of(tab, ".reasons small")
    == "known of old | from your ashes, on the first night | known of old | known of old"
  expect text_of(tab, ".invention h4") == "How we got the basket"
}

test "a trap works for the gods as it did in the smoke" {
  tab = open_old_saga()
  imagine(tab, rope_trap)
  flee(tab, "Mare")
  expect parts_in(tab, ".contraption > ") == "rope log honey gate"
  expect shapes_in(tab, ".runner.dashing") == "mare"
  expect text_of(tab, "article h3") == "The mare slips the wicker gate"
  expect tab.is_visible(
    "It was a trap of his own devising. Loki fled as a mare, and cleared the gate with a yard to spare."
  )
  expect text_of(tab, ".reasons p") == "It was the only trap that they could build."
}

test "the gods use what they found, and not what burned" {
  tab = open_old_saga()
  imagine(tab, ["bast rope", "river stones", "gold ring", "iron jaws"])
  flee(tab, "Hare")
  expect parts_in(tab, ".contraption > ") == "rope log honey jaws"
  expect text_of(tab, ".reasons small")
    == "known of old | known of old | known of old | from your ashes, on the first night"
  expect text_of(tab, ".reasons p")
    == "They had seen none of your shapes, so they took their newest parts."
}

test "the gods pass over their newest parts to catch a shape that they have seen" {
  tab = open_old_saga()
  reach_second_dawn(tab)
  expect shapes_in(tab, ".sightings ") == "fly"
  expect shapes_in(tab, ".find .seen ") == "fly"
  flee(tab, "Fly")
  expect parts_in(tab, ".contraption > ") == "rope log honey gate"
  expect shapes_in(tab, ".runner.trapped") == "fly"
  expect text_of(tab, "article h3") == "The fly is caught"
  expect text_of(tab, ".reasons p")
    == "It catches 1 of the 1 shape that they had seen. It was the best of the 4 traps that they could build."
  expect tab.texts(css("article p"))[0]
    == "On the second night Loki hid in Frigg’s own fen, because no one would think him fool enough. "
      + "He imagined one trap and burned it, but at dawn wise Kvasir raked the clay pot out of the ashes. "
      + "The gods wove a cage of bast rope, weighted it with the driftwood log, baited it with the honeycomb and rigged it with the wicker gate. "
      + "They meant it for the fly."
}

test "a tie is counted, and goes to the newest parts" {
  tab = open_old_saga()
  reach_second_dawn(tab)
  imagine(tab, ["anvil"])
  flee(tab, "Adder")
  expect parts_in(tab, ".contraption > ") == "rope anvil honey gate"
  expect text_of(tab, ".reasons p").ends_with(
    "Of the 6 traps that they could build, 2 tied for best, so they took the newest parts."
  )
}

test "each night starts with an empty bench, and nothing revealed" {
  tab = open_old_saga()
  imagine(tab, rope_trap)
  flee(tab, "Hare")
  tab.click("Run until nightfall")
  expect text_of(tab, "h2") == "The second night Frigg’s Fen"
  expect parts_in(tab, ".contraption > ") == "" and parts_in(tab, ".clue") == ""
  expect tab.count(css(".way.revealed")) == 0 and tab.is_disabled("Flee")
}

test "a trap that is built again gives the world a different tool" {
  tab = open_old_saga()
  imagine(tab, rope_trap)
  flee(tab, "Hare")
  expect text_of(tab, ".invention h4") == "How we got the basket"
  expect tab.count(css("[data-tool=basket]")) == 1
  tab.click("Run until nightfall")
  imagine(tab, ["bast rope", "clay pot", "honeycomb", "drawstring"])
  flee(tab, "Adder")
  expect parts_in(tab, ".contraption > ") == "rope pot honey gate"
  expect text_of(tab, ".invention h4") == "How we got the bell"
}

test "the morning can't be skipped while the chase is on" {
  tab = open_old_saga()
  imagine(tab, rope_trap)
  tab.click("Hare")
  tab.click("Flee as a hare")
  expect tab.is_disabled("Run until nightfall")
  wait(2s)
  expect not tab.is_disabled("Run until nightfall")
}

test "only the shapes that the gods had seen before this morning are ringed" {
  tab = open_old_saga()
  spend_night(tab, rope_trap, "Mare")
  imagine(tab, ["bast rope", "clay pot", "honeycomb", "drawstring"])
  flee(tab, "Adder")
  expect shapes_in(tab, ".reasons .token ") == "seal falcon fly mare hare adder"
  expect shapes_in(tab, ".reasons .seen ") == "mare"
}

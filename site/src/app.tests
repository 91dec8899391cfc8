import test_tabs { css, open_tab }
import ./playing { choose, get_bound, imagine, open_old_saga, open_saved, parts_in, rope_trap, shapes_in, spend_night, text_of, tools_in }

with test_tabs

test "the first screen shows a net, and the two shapes that slip its stones" {
  tab = open_tab("/")
  expect tab.is_visible("Loki Invents the Net")
  expect tab.count(css(".net")) == 1 and shapes_in(tab, ".runaway") == "salmon adder"
  expect tab.count(css(".held")) == 6
}

test "a half-made trap survives a look at the saga" {
  tab = open_old_saga()
  choose(tab, ["iron chain", "gold ring"])
  tab.click("The saga")
  tab.click("The flight")
  expect parts_in(tab, ".contraption > ") == "chain gold"
}

test "if three traps reveal no way out, Loki runs as himself and is caught" {
  // On this road the second night is in the fen, with parts that none of its shapes can slip.
  tab = open_saved(`{"journal": {"seed": 392}}`)
  spend_night(tab, rope_trap, "Hare")
  imagine(tab, ["linen twine", "anvil", "herring", "iron jaws"])
  imagine(tab, ["horsehair"])
  expect tab.is_disabled("Flee")
  imagine(tab, ["wicker gate"])
  tab.click("Flee in his own skin")
  expect text_of(tab, "article h3") == "The trickster is caught"
  expect shapes_in(tab, ".runner.trapped") == "himself"
}

test "giving up a saga has to be confirmed, and keeps its tools" {
  tab = open_old_saga()
  spend_night(tab, rope_trap, "Hare")
  tab.click("Start over")
  tab.click("Cancel")
  expect text_of(tab, "h2").starts_with("The second night")
  tab.click("Start over")
  tab.click("Give it up")
  expect text_of(tab, "h2").starts_with("The first night")
  expect tools_in(tab) == ["basket"]
}

test "starting over on the first night clears the bench" {
  tab = open_old_saga()
  imagine(tab, rope_trap)
  tab.click("Start over")
  tab.click("Give it up")
  expect parts_in(tab, ".contraption > ") == "" and parts_in(tab, ".clue") == ""
}

test "a new road clears the bench, even if its first camp is the same" {
  tab = open_old_saga()
  imagine(tab, rope_trap)
  tab.click("Hare")

  // Road 196 begins with the same parts as road 1, as one road in 81 does.
  tab.store(:local, "progress", `{"journal": {"seed": 196}}`)
  expect parts_in(tab, ".clue") == ""
  expect parts_in(tab, ".contraption > ") == ""
  expect tab.is_disabled("Flee")
}

test "a finished saga gives way to a new one" {
  tab = open_old_saga()
  get_bound(tab)
  tab.click("The saga")
  tab.click("Begin a new saga")
  tab.click("Erase it")
  expect tab.is_focused(css(".night h2"))
  expect text_of(tab, "h2").starts_with("The first night")
  expect text_of(tab, ".captures") == "Caught 0 of 3"
}

test "a finished saga isn't erased without a question" {
  tab = open_old_saga()
  get_bound(tab)
  tab.click("The saga")
  tab.click(each("Start over", "Begin a new saga", "Try this road again"))
  expect tab.is_visible("Erase this saga?")
  tab.click("Cancel")
  expect tab.texts(css(".leaf h3")).size == 3
}

test "the rules are shown at the start, and again on request" {
  tab = open_tab("/")
  tab.click("Light the fire")
  expect tab.is_visible("Stay free for nine nights")
  tab.click("To the fire")
  tab.reload()
  expect not tab.is_visible("Stay free for nine nights")
  tab.click("How to play")
  expect tab.is_visible("Stay free for nine nights")
}

// Making a move, and starting over.
import test_tabs { css, open_tab }
import ./playing {
  choose, get_bound, imagine, open_old_saga, open_saved, parts_in, rope_trap, spend_night, text_of,
  tools_in,
}

with test_tabs

test "a double click imagines a trap once" {
  tab = open_old_saga()
  choose(tab, ["iron chain", "river stones", "gold ring", "iron jaws"])
  tab.double_click("Imagine it")
  expect parts_in(tab, ".clue") == "jaws"
}

test "giving up a saga has to be confirmed, and keeps its tools" {
  tab = open_old_saga()
  spend_night(tab, rope_trap, "Hare")
  tab.click("Start over")
  tab.click("Cancel")
  expect text_of(tab, "h2").starts_with("The second night")
  tab.click("Start over")
  tab.click("Give it up")
  expect text_of(tab, "h2").starts_with("The first night")
  expect tools_in(tab) == ["basket"]
}

test "starting over on the first night clears the bench" {
  tab = open_old_saga()
  imagine(tab, rope_trap)
  tab.click("Start over")
  tab.click("Give it up")
  expect parts_in(tab, ".contraption > ") == "" and parts_in(tab, ".clue") == ""
}

test "a new road clears the bench, even if its first camp is the same" {
  tab = open_old_saga()
  imagine(tab, rope_trap)
  tab.click("Hare")

  // Road 196 begins with the same parts as road 1, as one road in 81 does.
  tab.store(:local, "progress", `{"journal": {"seed": 196}}`)
  expect parts_in(tab, ".clue") == ""
  expect parts_in(tab, ".contraption > ") == ""
  expect tab.is_disabled("Flee")
}

test "a finished saga gives way to a new one" {
  tab = open_old_saga()
  get_bound(tab)
  tab.click("The saga")
  tab.click("Begin a new saga")
  tab.click("Erase it")
  expect tab.is_focused(css(".night h2"))
  expect text_of(tab, "h2").starts_with("The first night")
  expect text_of(tab, ".captures") == "Caught 0 of 3"
}

test "a finished saga isn't erased without a question" {
  tab = open_old_saga()
  get_bound(tab)
  tab.click("The saga")
  tab.click(each("Start over", "Begin a new saga", "Try this road again"))
  expect tab.is_visible("Erase this saga?")
  tab.click("Cancel")
  expect tab.texts(css(".leaf h3")).size == 3
}

test "however a saga is begun, it has nets" {
  (tab, controls) = match each("first visit", "old tools", "old saga", "unknown rules") {
    "first visit" => (open_tab("/"), "Light the fire, To the fire")
    "old tools" => (open_saved(`{"tools": ["bell"]}`), "Light the fire, To the fire")
    "old saga" => (open_old_saga(), "Start over")
    else => (
      open_saved(`{"journal": {"seed": 1, "rules": "harpoons"}}`),
      "Light the fire, Start afresh, To the fire",
    )
  }

  choose(tab, controls.split_text(", ").list())
  tab.reload()
  expect text_of(tab, ".warning").starts_with("The net waits")
}

test "giving up one saga doesn't erase another that a second tab has begun since" {
  first = open_old_saga()
  spend_night(first, rope_trap, "Hare")
  second = open_tab("/")
  first.click("Start over")
  second.click("Start over")
  second.click("Give it up")
  spend_night(second, rope_trap, "Mare")
  first.click("Give it up")
  expect text_of(first, "h2").starts_with("The second night")
  expect text_of(second, "h2").starts_with("The second night")
}

test "a start-over that finds another tab's saga leads to that saga's fire" {
  tab = open_tab("/")
  tab.store(:local, "progress", `{"journal": {"seed": 1}}`, is_heard: false)
  choose(tab, ["Light the fire", "To the fire", "The saga"])
  expect text_of(tab, ".road") == "Road 1"
  tab.store(:local, "progress", `{"journal": {"seed": 5}}`, is_heard: false)
  tab.click("Start over")
  expect tab.is_visible(css(".night h2"))
  tab.click("The saga")
  expect text_of(tab, ".road") == "Road 5"
}

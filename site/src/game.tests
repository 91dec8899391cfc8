import test_tabs { css, open_tab, role }
import ./playing { chain_trap, choose, flee, imagine, open_link, open_old_saga, parts_in, reach_second_dawn, rope_trap, spend_night, text_of }

with test_tabs

test "a double click imagines a trap once" {
  tab = open_old_saga()
  choose(tab, ["iron chain", "river stones", "gold ring", "iron jaws"])
  tab.double_click("Imagine it")
  expect parts_in(tab, ".clue") == "jaws"
}

test "a reload doesn't undo a capture" {
  tab = open_old_saga()
  reach_second_dawn(tab)
  flee(tab, "Fly")
  tab.reload()
  expect text_of(tab, "article h3") == "The fly is caught"
}

test "two tabs play one game, and neither keeps a trap from a night that is over" {
  first = open_old_saga()
  second = open_tab("/")
  choose(second, ["iron chain", "river stones", "gold ring", "iron jaws"])
  imagine(first, rope_trap)
  second.click("Imagine it")
  expect parts_in(first, ".clue") == "log jaws"
  flee(first, "Hare")
  first.click("Run until nightfall")
  expect text_of(second, "h2") == "The second night Frigg’s Fen"
  expect parts_in(second, ".contraption > ") == ""
}

test "giving up one saga doesn't erase another that a second tab has begun since" {
  first = open_old_saga()
  spend_night(first, rope_trap, "Hare")
  second = open_tab("/")
  first.click("Start over")
  second.click("Start over")
  second.click("Give it up")
  spend_night(second, rope_trap, "Mare")
  first.click("Give it up")
  expect text_of(first, "h2").starts_with("The second night")
  expect text_of(second, "h2").starts_with("The second night")
}

test "a tab that has missed a save catches up, and doesn't play in a saga that it never showed" {
  tab = open_old_saga()
  choose(tab, rope_trap)
  tab.store(:local, "progress", `{"journal": {"seed": 5}}`, is_heard: false)
  tab.click("Imagine it")
  expect text_of(tab, ".remaining") == "Time for 3 more traps tonight"
  expect parts_in(tab, ".contraption > ") == ""
  imagine(tab, rope_trap)
  expect parts_in(tab, ".clue") == "log"
}

test "if another tab removes the save, a saved game goes back to the first screen" {
  tab = open_link(1)
  imagine(tab, chain_trap)
  tab.store(:local, "progress", none)
  expect tab.is_visible("Light the fire") and tab.count(role(:alert)) == 0
  expect tab.stored_keys(:local).is_empty()
}

test "a start-over that finds another tab's saga leads to that saga's fire" {
  tab = open_tab("/")
  tab.store(:local, "progress", `{"journal": {"seed": 1}}`, is_heard: false)
  choose(tab, ["Light the fire", "To the fire", "The saga"])
  expect text_of(tab, ".road") == "Road 1"
  tab.store(:local, "progress", `{"journal": {"seed": 5}}`, is_heard: false)
  tab.click("Start over")
  expect tab.is_visible(css(".night h2"))
  tab.click("The saga")
  expect text_of(tab, ".road") == "Road 5"
}

test "clicking at random breaks nothing" {
  set_time_limit(120s)
  tab = open_old_saga()
  reach_second_dawn(tab)
  tab.run_random_steps(150)
}

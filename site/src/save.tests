// That the game outlasts a reload, and is shared between tabs. Play that can't be saved is in
// unsaved.tests, and a save that can't be read is in unreadable.tests.
import test_tabs { open_tab, role }
import ./playing {
  chain_trap, choose, flee, imagine, open_link, open_old_saga, parts_in, reach_second_dawn,
  rope_trap, shapes_in, text_of,
}

with test_tabs

test "a reload doesn't take a trap back" {
  tab = open_tab("/")
  tab.click("Light the fire")
  tab.click("To the fire")
  imagine(tab, rope_trap)
  tab.reload()
  expect parts_in(tab, ".clue") == "log"
  expect shapes_in(tab, ".runaway") == "seal falcon mare hare adder"
}

test "a reload doesn't undo a capture" {
  tab = open_old_saga()
  reach_second_dawn(tab)
  flee(tab, "Fly")
  tab.reload()
  expect text_of(tab, "article h3") == "The fly is caught"
}

test "two tabs play one game, and neither keeps a trap from a night that is over" {
  first = open_old_saga()
  second = open_tab("/")
  choose(second, ["iron chain", "river stones", "gold ring", "iron jaws"])
  imagine(first, rope_trap)
  second.click("Imagine it")
  expect parts_in(first, ".clue") == "log jaws"
  flee(first, "Hare")
  first.click("Run until nightfall")
  expect text_of(second, "h2") == "The second night Frigg’s Fen"
  expect parts_in(second, ".contraption > ") == ""
}

test "a tab that has missed a save catches up, and doesn't play in a saga that it never showed" {
  tab = open_old_saga()
  choose(tab, rope_trap)
  tab.store(:local, "progress", `{"journal": {"seed": 5}}`, is_heard: false)
  tab.click("Imagine it")
  expect text_of(tab, ".remaining") == "Time for 3 more traps tonight"
  expect parts_in(tab, ".contraption > ") == ""
  imagine(tab, rope_trap)
  expect parts_in(tab, ".clue") == "log"
}

test "if another tab removes the save, a saved game goes back to the first screen" {
  tab = open_link(1)
  imagine(tab, chain_trap)
  tab.store(:local, "progress", none)
  expect tab.is_visible("Light the fire") and tab.count(role(:alert)) == 0
  expect tab.stored_keys(:local).is_empty()
}

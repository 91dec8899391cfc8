import json
import test_tabs { css, open_tab, role }
import ./playing {
  chain_trap, choose, flee, imagine, open_link, open_old_saga, open_saved, parts_in,
  reach_second_dawn, rope_trap, spend_night, text_of,
}
import ./rules/gods { first_trap }
import ./rules/journal { Journal, Move }
import ./rules/model { Model, random_game }
import ./rules/progress { Progress, read_save }
import ./rules/rulebook { Rules }

with test_tabs

test "a double click imagines a trap once" {
  tab = open_old_saga()
  choose(tab, ["iron chain", "river stones", "gold ring", "iron jaws"])
  tab.double_click("Imagine it")
  expect parts_in(tab, ".clue") == "jaws"
}

test "a reload doesn't undo a capture" {
  tab = open_old_saga()
  reach_second_dawn(tab)
  flee(tab, "Fly")
  tab.reload()
  expect text_of(tab, "article h3") == "The fly is caught"
}

test "two tabs play one game, and neither keeps a trap from a night that is over" {
  first = open_old_saga()
  second = open_tab("/")
  choose(second, ["iron chain", "river stones", "gold ring", "iron jaws"])
  imagine(first, rope_trap)
  second.click("Imagine it")
  expect parts_in(first, ".clue") == "log jaws"
  flee(first, "Hare")
  first.click("Run until nightfall")
  expect text_of(second, "h2") == "The second night Frigg’s Fen"
  expect parts_in(second, ".contraption > ") == ""
}

test "giving up one saga doesn't erase another that a second tab has begun since" {
  first = open_old_saga()
  spend_night(first, rope_trap, "Hare")
  second = open_tab("/")
  first.click("Start over")
  second.click("Start over")
  second.click("Give it up")
  spend_night(second, rope_trap, "Mare")
  first.click("Give it up")
  expect text_of(first, "h2").starts_with("The second night")
  expect text_of(second, "h2").starts_with("The second night")
}

test "a tab that has missed a save catches up, and doesn't play in a saga that it never showed" {
  tab = open_old_saga()
  choose(tab, rope_trap)
  tab.store(:local, "progress", `{"journal": {"seed": 5}}`, is_heard: false)
  tab.click("Imagine it")
  expect text_of(tab, ".remaining") == "Time for 3 more traps tonight"
  expect parts_in(tab, ".contraption > ") == ""
  imagine(tab, rope_trap)
  expect parts_in(tab, ".clue") == "log"
}

test "if another tab removes the save, a saved game goes back to the first screen" {
  tab = open_link(1)
  imagine(tab, chain_trap)
  tab.store(:local, "progress", none)
  expect tab.is_visible("Light the fire") and tab.count(role(:alert)) == 0
  expect tab.stored_keys(:local).is_empty()
}

test "a start-over that finds another tab's saga leads to that saga's fire" {
  tab = open_tab("/")
  tab.store(:local, "progress", `{"journal": {"seed": 1}}`, is_heard: false)
  choose(tab, ["Light the fire", "To the fire", "The saga"])
  expect text_of(tab, ".road") == "Road 1"
  tab.store(:local, "progress", `{"journal": {"seed": 5}}`, is_heard: false)
  tab.click("Start over")
  expect tab.is_visible(css(".night h2"))
  tab.click("The saga")
  expect text_of(tab, ".road") == "Road 5"
}

test "a save that can't be read gives way to a new game" {
  two_cords = `{"journal": {"seed": 1, "moves": [{"imagine": {"cord": "rope", "weight": "chain", "bait": "honey", "hinge": "gate"}}]}}`
  tab = open_saved(each("nonsense", two_cords))
  tab.click("Light the fire")
  tab.click("Start afresh")
  expect tab.is_visible("Stay free for nine nights")
  expect text_of(tab, "h2").starts_with("The first night")
}

test "a save that can't be read isn't replaced without a word" {
  save = each(
    `{"journal": {"seed": 1, "moves": [{"flee": "wolf"}]}, "tools": ["net", "bell"]}`,
    `{"journal": {"seed": 1, "rules": "harpoons"}, "tools": ["net"]}`,
    `{"journal": {"seed": 1, "rules": 2}}`,
    `{"journal": {"seed": 1, "rules": null}}`,
    `{"journal": null, "toxls": ["net", "bell"]}`,
    `{`,
  )

  tab = open_saved(save)
  tab.click("Light the fire")
  expect tab.is_visible("Your saved game can’t be read")
  tab.click("Cancel")
  expect tab.stored(:local, "progress") == save
  expect not tab.is_visible("Stay free for nine nights")
}

test "wherever a save is damaged, it is kept until the player agrees to lose it" (place: u8) {
  save = json.encode(Progress {
    journal: Journal { seed: 1, moves: [:imagine(first_trap), :flee(:hare), :make_camp] },
    tools: [:net, :bell],
  })

  at = 1 + Int(place) % (save.size - 1)
  damaged = each("{save[..at]}", "{save[..at]}x{save[at + 1..]}")
  tab = open_saved(damaged)
  tab.click("Light the fire")
  expect tab.stored(:local, "progress") == damaged
  tab.click("Start afresh")
  expect text_of(tab, "h2").starts_with("The first night")
  expect tab.stored(:local, "progress.unread") == damaged
}

// The ways to edit a save that leave it well-formed. A move's place is counted round the list.
type Edit = seed(Int) | rules(Rules?) | drop(u8) | replace(u8, Move) | insert(u8, Move) | swap(u8)

fn Edit.apply(self, edit journal: Journal) {
  size = journal.moves.size
  match self {
    :seed(seed) => journal.seed = seed
    :rules(rules) => journal.rules = rules
    :drop(at) => _ = journal.moves.remove(Int(at) % size)
    :replace(at, move) => journal.moves[Int(at) % size] = move
    :insert(at, move) => journal.moves.insert(Int(at) % (size + 1), move)
    :swap(at) => journal.moves.swap(Int(at) % size, (Int(at) + 1) % size)
  }
}

fn model_allows(journal: Journal) -> Bool {
  var model = Model(journal.seed, journal.rules else :cages)
  for move in journal.moves {
    if not model.allows(move) { return false }
    model.play(move)
  }

  true
}

test "a save that was played is read, and an edited one just if the model allows every move" (
  seed: Int,
  rules: Rules?,
  player: Int,
  damage: Edit,
) {
  var journal = Journal { seed, rules }
  for move in random_game(seed, rules else :cages, player) { journal.record(move) }
  expect read_save(json.encode(Progress { journal })) == Progress { journal }

  damage.apply(edit journal)
  expect read_save(json.encode(Progress { journal }))
    == if model_allows(journal) { Progress { journal } } else { none }
}

test "the game goes on when the browser can't save it" {
  tab = open_old_saga()
  tab.set_storage_full(true)
  imagine(tab, rope_trap)
  flee(tab, "Hare")
  expect text_of(tab, "article h3") == "The hare slips the bast rope"
}

test "clicking at random breaks nothing" {
  set_time_limit(120s)
  tab = open_old_saga()
  reach_second_dawn(tab)
  tab.run_random_steps(150)
}

test "a move doesn't replace an unreadable save that another tab has written" {
  tab = open_old_saga()
  choose(tab, rope_trap)
  newer = `{"journal": {"seed": 1, "pace": 2}, "tools": ["net"]}`
  tab.store(:local, "progress", newer)
  tab.click("Imagine it")
  expect tab.stored(:local, "progress") == newer
}

test "no control replaces a save that has become unreadable, until the player agrees to lose it" {
  control = each("Light the fire", "Imagine it", "Flee as a hare", "Start over", "Give it up")
  tab = if control == "Light the fire" { open_tab("/") } else { open_old_saga() }
  if control != "Light the fire" {
    imagine(tab, rope_trap)
    choose(tab, ["iron chain", "Hare"])
  }

  if control == "Give it up" { tab.click("Start over") }
  damaged = `{"journal": {"seed": 1, "pace": 2}}`
  tab.store(:local, "progress", damaged, is_heard: each(true, false))
  tab.click(control)
  expect tab.stored(:local, "progress") == damaged
  answer = each("Cancel", "Start afresh")
  tab.click(answer)
  expect tab.stored(:local, if answer == "Cancel" { "progress" } else { "progress.unread" })
    == damaged
}

test "a yes to losing one unreadable save doesn't replace another save" {
  tab = open_saved("nonsense")
  tab.click("Light the fire")
  since = each("other nonsense", `{"journal": {"seed": 5}}`, `{"tools": ["net"]}`)
  tab.store(:local, "progress", since, is_heard: each(true, false))
  tab.click("Start afresh")
  expect tab.stored(:local, "progress") == since
  expect not tab.is_visible("Stay free for nine nights")
}

test "after a fresh start that the browser can't save, the game goes on" {
  tab = open_saved("nonsense")
  tab.set_storage_full(true)
  choose(tab, ["Light the fire", "Start afresh", "To the fire"])
  imagine(tab, rope_trap)
  expect text_of(tab, ".remaining") == "Time for 2 more traps tonight"
  tab.set_storage_full(false)
  tab.click(css(".kind:first-child .tile[aria-pressed=false]"))
  tab.click("Imagine it")
  tab.reload()
  expect text_of(tab, ".remaining") == "Time for 1 more trap tonight"
  expect tab.stored(:local, "progress.unread") == "nonsense"
}

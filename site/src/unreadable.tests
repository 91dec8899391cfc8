// A save that can't be read. What a link does with one is in links.tests.
import json
import test_tabs { css, open_tab }
import ./playing {
  chain_trap, choose, flee, get_bound, imagine, open_link, open_old_saga, open_saved, road_shown,
  rope_trap, save_of, spend_night, text_of, tools_in, unsaved_notice,
}
import ./rules/gods { first_trap }
import ./rules/journal { Journal, Move }
import ./rules/model { Model, random_game }
import ./rules/progress { Progress, read_save }
import ./rules/rulebook { Rules }
import ./rules/shapes { Shape }
import ./rules/tools { Tool }
import ./rules/traps { Trap }

with test_tabs

const question: Str = "Your saved game can’t be read"

// On road 2027 the mare slips this net, and the hare doesn't.
fn net_save(shape: Shape) -> Text {
  net = Trap { cord: :linen, weight: :log, bait: :herring, hinge: :drawstring }
  moves: List<Move> = [:imagine(net), :flee(shape), :make_camp]
  save_of(Journal { seed: 2027, rules: :nets, moves }, tools: [:bell])
}

fn chain_save(seed: Int) -> Text {
  chain = Trap { cord: :chain, weight: :log, bait: :honey, hinge: :gate }
  save_of(Journal { seed, moves: [:imagine(chain)] })
}

fn expect_unreadable(save: Str) {
  tab = open_saved(save)
  expect tab.is_visible("Light the fire")
  tab.click("Light the fire")
  expect tab.is_visible(question)
  tab.click("Cancel")
  expect tab.stored(:local, "progress") == save
}

// Which saves can't be read, and that the page asks before it replaces one.

test "a save that can't be read gives way to a new game" {
  two_cords = `{"journal": {"seed": 1, "moves": [{"imagine": {"cord": "rope", "weight": "chain", "bait": "honey", "hinge": "gate"}}]}}`
  tab = open_saved(each("nonsense", two_cords))
  tab.click("Light the fire")
  tab.click("Start afresh")
  expect tab.is_visible("Stay free for nine nights")
  expect text_of(tab, "h2").starts_with("The first night")
}

test "a save that can't be read isn't replaced without a word" {
  save = each(
    `{"journal": {"seed": 1, "moves": [{"flee": "wolf"}]}, "tools": ["net", "bell"]}`,
    `{"journal": {"seed": 1, "rules": "harpoons"}, "tools": ["net"]}`,
    `{"journal": {"seed": 1, "rules": 2}}`,
    `{"journal": {"seed": 1, "rules": null}}`,
    `{"journal": null, "toxls": ["net", "bell"]}`,
    `{`,
  )

  tab = open_saved(save)
  tab.click("Light the fire")
  expect tab.is_visible(question)
  tab.click("Cancel")
  expect tab.stored(:local, "progress") == save
  expect not tab.is_visible("Stay free for nine nights")
}

test "wherever a save is damaged, it is kept until the player agrees to lose it" (place: u8) {
  save = json.encode(Progress {
    journal: Journal { seed: 1, moves: [:imagine(first_trap), :flee(:hare), :make_camp] },
    tools: [:net, :bell],
  })

  at = 1 + Int(place) % (save.size - 1)
  damaged = each("{save[..at]}", "{save[..at]}x{save[at + 1..]}")
  tab = open_saved(damaged)
  tab.click("Light the fire")
  expect tab.stored(:local, "progress") == damaged
  tab.click("Start afresh")
  expect text_of(tab, "h2").starts_with("The first night")
  expect tab.stored(:local, "progress.unread") == damaged
}

test "a flight that the rules refuse is asked about, and only the listed tools are rescued" {
  save = net_save(:hare)
  expect_unreadable(save)
  tab = open_tab("/")
  tab.click("Light the fire")
  expect text_of(tab, "dialog p").contains("1 tool will be kept")
  choose(tab, ["Start afresh", "To the fire"])
  expect tab.stored(:local, "progress.unread") == save and tools_in(tab) == ["bell"]
}

test "a part that isn't at the camp, or a camp before a flight, makes a save unreadable" {
  expect_unreadable(each(chain_save(5), `{"journal": {"seed": 1, "moves": ["make_camp"]}}`))
}

test "one more move at the end of a finished saga makes its save unreadable" {
  tab = open_old_saga()
  get_bound(tab)
  finished = tab.stored(:local, "progress") else panic("nothing was saved")
  expect_unreadable(finished.replace(`]},"tools"`, `,"make_camp"]},"tools"`))
}

test "the same saves open with no question if the rules allow their moves" {
  tab = open_saved(net_save(:mare))
  expect text_of(tab, "h2").starts_with("The second night") and tools_in(tab) == ["net", "bell"]
  other = open_saved(chain_save(each(1, 3)))
  expect text_of(other, ".remaining") == "Time for 2 more traps tonight"
}

// The ways to edit a save that leave it well-formed. A move's place is counted round the list.
type Edit = seed(Int) | rules(Rules?) | drop(u8) | replace(u8, Move) | insert(u8, Move) | swap(u8)

fn Edit.apply(self, edit journal: Journal) {
  size = journal.moves.size
  match self {
    :seed(seed) => journal.seed = seed
    :rules(rules) => journal.rules = rules
    :drop(at) => _ = journal.moves.remove(Int(at) % size)
    :replace(at, move) => journal.moves[Int(at) % size] = move
    :insert(at, move) => journal.moves.insert(Int(at) % (size + 1), move)
    :swap(at) => journal.moves.swap(Int(at) % size, (Int(at) + 1) % size)
  }
}

fn model_allows(journal: Journal) -> Bool {
  var model = Model(journal.seed, journal.rules else :cages)
  for move in journal.moves {
    if not model.allows(move) { return false }
    model.play(move)
  }

  true
}

test "a save that was played is read, and an edited one just if the model allows every move" (
  seed: Int,
  rules: Rules?,
  player: Int,
  damage: Edit,
) {
  var journal = Journal { seed, rules }
  for move in random_game(seed, rules else :cages, player) { journal.record(move) }
  expect read_save(json.encode(Progress { journal })) == Progress { journal }

  damage.apply(edit journal)
  expect read_save(json.encode(Progress { journal }))
    == if model_allows(journal) { Progress { journal } } else { none }
}

// A save that another tab spoils.

test "a move doesn't replace an unreadable save that another tab has written" {
  tab = open_old_saga()
  choose(tab, rope_trap)
  newer = `{"journal": {"seed": 1, "pace": 2}, "tools": ["net"]}`
  tab.store(:local, "progress", newer)
  tab.click("Imagine it")
  expect tab.stored(:local, "progress") == newer
}

test "if another tab writes a refused move, the next move brings up the question, and isn't made" {
  (tab, save) = (open_old_saga(), net_save(:hare))
  tab.store(:local, "progress", save, is_heard: each(true, false))
  expect text_of(tab, ".tile b").contains("Iron chain")
  imagine(tab, rope_trap)
  expect tab.is_visible(question)
  tab.click("Cancel")
  expect text_of(tab, ".remaining") == "Time for 3 more traps tonight"
  expect tab.stored(:local, "progress") == save
}

test "no control replaces a save that has become unreadable, until the player agrees to lose it" {
  control = each("Light the fire", "Imagine it", "Flee as a hare", "Start over", "Give it up")
  tab = if control == "Light the fire" { open_tab("/") } else { open_old_saga() }
  if control != "Light the fire" {
    imagine(tab, rope_trap)
    choose(tab, ["iron chain", "Hare"])
  }

  if control == "Give it up" { tab.click("Start over") }
  damaged = `{"journal": {"seed": 1, "pace": 2}}`
  tab.store(:local, "progress", damaged, is_heard: each(true, false))
  tab.click(control)
  expect tab.stored(:local, "progress") == damaged
  answer = each("Cancel", "Start afresh")
  tab.click(answer)
  expect tab.stored(:local, if answer == "Cancel" { "progress" } else { "progress.unread" })
    == damaged
}

test "a yes to losing one unreadable save doesn't replace another save" {
  tab = open_saved("nonsense")
  tab.click("Light the fire")
  since = each("other nonsense", `{"journal": {"seed": 5}}`, `{"tools": ["net"]}`)
  tab.store(:local, "progress", since, is_heard: each(true, false))
  tab.click("Start afresh")
  expect tab.stored(:local, "progress") == since
  expect not tab.is_visible("Stay free for nine nights")
}

test "a saga isn't shown as saved once its save can't be read, and doesn't replace that" {
  tab = open_link(1)
  tab.set_storage_full(each(true, false))
  imagine(tab, chain_trap)
  tab.set_storage_full(false)
  tab.store(:local, "progress", "nonsense")
  expect tab.is_visible(unsaved_notice)
  flee(tab, "Fly")
  tab.click("Cancel")
  expect tab.is_visible(unsaved_notice) and tab.stored(:local, "progress") == "nonsense"
  choose(tab, ["Start over", "Start afresh"])
  expect not tab.is_visible(unsaved_notice) and tab.stored(:local, "progress.unread") == "nonsense"
  tab.store(:local, "progress", "nonsense")
  tab.click("Start over")
  expect tab.is_visible(question)
}

// A fresh start that the browser can't save.

test "after a fresh start that the browser can't save, the game goes on" {
  tab = open_saved("nonsense")
  tab.set_storage_full(true)
  choose(tab, ["Light the fire", "Start afresh", "To the fire"])
  imagine(tab, rope_trap)
  expect text_of(tab, ".remaining") == "Time for 2 more traps tonight"
  tab.set_storage_full(false)
  tab.click(css(".kind:first-child .tile[aria-pressed=false]"))
  tab.click("Imagine it")
  tab.reload()
  expect text_of(tab, ".remaining") == "Time for 1 more trap tonight"
  expect tab.stored(:local, "progress.unread") == "nonsense"
}

test "a fresh start that couldn't be saved gives way to another tab's" {
  first = open_saved("nonsense")
  expect not first.is_visible(unsaved_notice)
  first.set_storage_full(true)
  choose(first, ["Light the fire", "Start afresh", "To the fire"])
  expect first.is_visible(unsaved_notice)
  first.set_storage_full(false)
  open_tab("/?road=5").click("Start afresh")
  expect road_shown(first) == 5 and not first.is_visible(unsaved_notice)
}

// The tools that starting afresh keeps.

// Starts afresh, and checks both what the question promises and what is kept.
fn expect_rescue(save: Str, tools: [Tool]) {
  tab = open_saved(save)
  tab.click("Light the fire")
  outcome = match tools.size {
    0 => "its saga and its tools will be lost"
    1 => "its saga will be lost, but 1 tool will be kept"
    else => "its saga will be lost, but {tools.size} tools will be kept"
  }

  expect text_of(tab, "dialog p")
    == "It is damaged, or comes from a newer version of this page. If you start afresh, {outcome}."
  expect tab.stored(:local, "progress") == save
  tab.click("Start afresh")
  saved = json.parse(tab.stored(:local, "progress") else panic("nothing was saved"))
  expect saved.at("tools").decode<List<Tool>>().sorted_by(tool => Int(tool))
    == tools.sorted_by(tool => Int(tool))
  expect saved.at("journal").at("moves").json() == "[]"
  expect tab.stored(:local, "progress.unread") == save
}

test "one bad move costs the saga, and not the tools" {
  save = `{"journal": {"seed": 1, "moves": [{"flee": "wolf"}]}, "tools": ["net", "bell"]}`
  tab = open_saved(save)
  choose(tab, ["Light the fire", "Cancel"])
  expect tab.stored(:local, "progress") == save
  choose(tab, ["Light the fire", "Start afresh", "To the fire"])
  expect text_of(tab, "h2").starts_with("The first night")
  expect tools_in(tab) == ["net", "bell"]
  tab.reload()
  expect tools_in(tab) == ["net", "bell"]
  expect tab.stored(:local, "progress.unread") == save
}

test "a repeat, or an entry that isn't a tool, is passed over" {
  expect_rescue(
    `{"journal": {"seed": 1, "pace": 2}, "tools": ["net", "telescope", "net", 7, "key_ring"]}`,
    [:net, :key_ring],
  )
}

test "a list that is itself the damage still gives up its tools" {
  expect_rescue(`{"journal": {"seed": 1}, "tools": ["bell", "telescope"]}`, [:bell])
}

test "nothing is kept without well-formed JSON and a list at its top" {
  expect_rescue(
    each(
      `{"journal": {"seed": 1}, "tools": ["net", "bell"`,
      `{"journal": null, "toxls": ["net", "bell"]}`,
      `{"tools": ["net"]} x`,
      `{"tools": ["net",]}`,
      `{"tools": "net"}`,
      `{"tools": {"net": "bell"}}`,
      `{"journal": {"seed": 1, "tools": ["net"]}}`,
      `[{"tools": ["net"]}]`,
      `["net"]`,
      "",
    ),
    [],
  )
}

test "JSON that is odd but well-formed still gives up its tools" {
  deep = "[".repeat(20_000) + "]".repeat(20_000)
  expect_rescue(
    each(
      `{"journal": 1, "journal": 2, "tools": ["net"]}`,
      `{"tools": ["bell"], "tools": ["net"]}`,
      `{"pace": 1e999, "t\u006fols": ["n\u0065t", "\ud83d"]}`,
      `{"journal": ` + deep + `, "tools": [` + deep + `, "net"]}`,
    ),
    [:net],
  )
}

// The ways in which an entry of the list can speak of a tool. Only the first names it.
type Mention = name | capitals | padded | in_list | in_object | number

fn Mention.of(self, tool: Tool) -> Text {
  match self {
    :name => json.quote(tool.name)
    :capitals => json.quote(tool.name.upper_ascii())
    :padded => json.quote("{tool.name} ")
    :in_list => "[{json.quote(tool.name)}]"
    :in_object => "\{{json.quote(tool.name)}: null}"
    :number => "{Int(tool)}"
  }
}

type Damage = bad_move | new_field | lost_seed | list_elsewhere

table Damage.field(self) -> Str {
  :bad_move       => `"journal": {"seed": 1, "moves": [{"flee": "wolf"}]}`
  :new_field      => `"version": 2`
  :lost_seed      => `"journal": {}`
  :list_elsewhere => `"old": {"tools": ["loom"]}`
}

test "whatever the damage, exactly the tools that the list names are kept, once each" (
  damage: Damage,
  named: List<Tool>,
  others: List<(Mention, Tool)>,
) {
  set_time_limit(120s)
  entries = others + named.map(tool => (Mention.name, tool))
  list = entries.map(((mention, tool)) => mention.of(tool)).join(", ")
  expect_rescue(
    "\{{damage.field()}, \"tools\": [{list}]}",
    Tool.all.filter(tool => entries.has((:name, tool))),
  )
}

test "tools that only a saga's moves gave are lost with it, even if it is on screen" {
  tab = open_old_saga()
  spend_night(tab, rope_trap, "Hare")
  expect tools_in(tab) == ["basket"]
  save = tab.stored(:local, "progress") else panic("nothing was saved")
  tab.store(:local, "progress", save.replace(`"tools":[]`, `"tools":["bell",7]`))
  choose(tab, ["Start over", "Start afresh"])
  expect tools_in(tab) == ["bell"]
}

// What starting afresh keeps from a save that can't be read.
import json
import test_tabs
import ./playing { choose, open_old_saga, open_saved, rope_trap, spend_night, text_of, tools_in }
import ./rules/tools { Tool }

with test_tabs

// Starts afresh, and checks both what the question promises and what is kept.
fn expect_rescue(save: Str, tools: [Tool]) {
  tab = open_saved(save)
  tab.click("Light the fire")
  outcome = match tools.size {
    0 => "its saga and its tools will be lost"
    1 => "its saga will be lost, but 1 tool will be kept"
    else => "its saga will be lost, but {tools.size} tools will be kept"
  }

  expect text_of(tab, "dialog p")
    == "It is damaged, or comes from a newer version of this page. If you start afresh, {outcome}."
  expect tab.stored(:local, "progress") == save
  tab.click("Start afresh")
  saved = json.parse(tab.stored(:local, "progress") else panic("nothing was saved"))
  expect saved.at("tools").decode<List<Tool>>().sorted_by(tool => Int(tool))
    == tools.sorted_by(tool => Int(tool))
  expect saved.at("journal").at("moves").json() == "[]"
  expect tab.stored(:local, "progress.unread") == save
}

test "one bad move costs the saga, and not the tools" {
  save = `{"journal": {"seed": 1, "moves": [{"flee": "wolf"}]}, "tools": ["net", "bell"]}`
  tab = open_saved(save)
  choose(tab, ["Light the fire", "Cancel"])
  expect tab.stored(:local, "progress") == save
  choose(tab, ["Light the fire", "Start afresh", "To the fire"])
  expect text_of(tab, "h2").starts_with("The first night")
  expect tools_in(tab) == ["net", "bell"]
  tab.reload()
  expect tools_in(tab) == ["net", "bell"]
  expect tab.stored(:local, "progress.unread") == save
}

test "a repeat, or an entry that isn't a tool, is passed over" {
  expect_rescue(
    `{"journal": {"seed": 1, "pace": 2}, "tools": ["net", "telescope", "net", 7, "key_ring"]}`,
    [:net, :key_ring],
  )
}

test "a list that is itself the damage still gives up its tools" {
  expect_rescue(`{"journal": {"seed": 1}, "tools": ["bell", "telescope"]}`, [:bell])
}

test "nothing is kept without well-formed JSON and a list at its top" {
  expect_rescue(
    each(
      `{"journal": {"seed": 1}, "tools": ["net", "bell"`,
      `{"journal": null, "toxls": ["net", "bell"]}`,
      `{"tools": ["net"]} x`,
      `{"tools": ["net",]}`,
      `{"tools": "net"}`,
      `{"tools": {"net": "bell"}}`,
      `{"journal": {"seed": 1, "tools": ["net"]}}`,
      `[{"tools": ["net"]}]`,
      `["net"]`,
      "",
    ),
    [],
  )
}

test "JSON that is odd but well-formed still gives up its tools" {
  deep = "[".repeat(20_000) + "]".repeat(20_000)
  expect_rescue(
    each(
      `{"journal": 1, "journal": 2, "tools": ["net"]}`,
      `{"tools": ["bell"], "tools": ["net"]}`,
      `{"pace": 1e999, "t\u006fols": ["n\u0065t", "\ud83d"]}`,
      `{"journal": ` + deep + `, "tools": [` + deep + `, "net"]}`,
    ),
    [:net],
  )
}

// The ways in which an entry of the list can speak of a tool. Only the first names it.
type Mention = name | capitals | padded | in_list | in_object | number

fn Mention.of(self, tool: Tool) -> Text {
  match self {
    :name => json.quote(tool.name)
    :capitals => json.quote(tool.name.upper_ascii())
    :padded => json.quote("{tool.name} ")
    :in_list => "[{json.quote(tool.name)}]"
    :in_object => "\{{json.quote(tool.name)}: null}"
    :number => "{Int(tool)}"
  }
}

type Damage = bad_move | new_field | lost_seed | list_elsewhere

table Damage.field(self) -> Str {
  :bad_move       => `"journal": {"seed": 1, "moves": [{"flee": "wolf"}]}`
  :new_field      => `"version": 2`
  :lost_seed      => `"journal": {}`
  :list_elsewhere => `"old": {"tools": ["loom"]}`
}

test "whatever the damage, exactly the tools that the list names are kept, once each" (
  damage: Damage,
  named: List<Tool>,
  others: List<(Mention, Tool)>,
) {
  set_time_limit(120s)
  entries = others + named.map(tool => (Mention.name, tool))
  list = entries.map(((mention, tool)) => mention.of(tool)).join(", ")
  expect_rescue(
    "\{{damage.field()}, \"tools\": [{list}]}",
    Tool.all.filter(tool => entries.has((:name, tool))),
  )
}

test "tools that only a saga's moves gave are lost with it, even if it is on screen" {
  tab = open_old_saga()
  spend_night(tab, rope_trap, "Hare")
  expect tools_in(tab) == ["basket"]
  save = tab.stored(:local, "progress") else panic("nothing was saved")
  tab.store(:local, "progress", save.replace(`"tools":[]`, `"tools":["bell",7]`))
  choose(tab, ["Start over", "Start afresh"])
  expect tools_in(tab) == ["bell"]
}

// A save with a move that its rules refuse can't be read.
import test_tabs { open_tab }
import ./playing {
  choose, get_bound, imagine, open_old_saga, open_saved, rope_trap, save_of, text_of, tools_in,
}
import ./rules/journal { Journal, Move }
import ./rules/shapes { Shape }
import ./rules/traps { Trap }

with test_tabs

const question: Str = "Your saved game can’t be read"

// On road 2027 the mare slips this net, and the hare doesn't.
fn net_save(shape: Shape) -> Text {
  net = Trap { cord: :linen, weight: :log, bait: :herring, hinge: :drawstring }
  moves: List<Move> = [:imagine(net), :flee(shape), :make_camp]
  save_of(Journal { seed: 2027, rules: :nets, moves }, tools: [:bell])
}

fn chain_save(seed: Int) -> Text {
  chain = Trap { cord: :chain, weight: :log, bait: :honey, hinge: :gate }
  save_of(Journal { seed, moves: [:imagine(chain)] })
}

fn expect_unreadable(save: Str) {
  tab = open_saved(save)
  expect tab.is_visible("Light the fire")
  tab.click("Light the fire")
  expect tab.is_visible(question)
  tab.click("Cancel")
  expect tab.stored(:local, "progress") == save
}

test "a flight that the rules refuse is asked about, and only the listed tools are rescued" {
  save = net_save(:hare)
  expect_unreadable(save)
  tab = open_tab("/")
  tab.click("Light the fire")
  expect text_of(tab, "dialog p").contains("1 tool will be kept")
  choose(tab, ["Start afresh", "To the fire"])
  expect tab.stored(:local, "progress.unread") == save and tools_in(tab) == ["bell"]
}

test "if another tab writes such a save, the next move brings up the question, and isn't made" {
  (tab, save) = (open_old_saga(), net_save(:hare))
  tab.store(:local, "progress", save, is_heard: each(true, false))
  expect text_of(tab, ".tile b").contains("Iron chain")
  imagine(tab, rope_trap)
  expect tab.is_visible(question)
  tab.click("Cancel")
  expect text_of(tab, ".remaining") == "Time for 3 more traps tonight"
  expect tab.stored(:local, "progress") == save
}

test "a part that isn't at the camp, or a camp before a flight, makes a save unreadable" {
  expect_unreadable(each(chain_save(5), `{"journal": {"seed": 1, "moves": ["make_camp"]}}`))
}

test "so does one more move at the end of a finished saga" {
  tab = open_old_saga()
  get_bound(tab)
  finished = tab.stored(:local, "progress") else panic("nothing was saved")
  expect_unreadable(finished.replace(`]},"tools"`, `,"make_camp"]},"tools"`))
}

test "the same saves open with no question if the rules allow their moves" {
  tab = open_saved(net_save(:mare))
  expect text_of(tab, "h2").starts_with("The second night") and tools_in(tab) == ["net", "bell"]
  other = open_saved(chain_save(each(1, 3)))
  expect text_of(other, ".remaining") == "Time for 2 more traps tonight"
}

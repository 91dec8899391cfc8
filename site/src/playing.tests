// Steps that the page tests share. They play road 1, which begins with these parts at hand:
//
//   1. The House of Four Doors: rope, chain; log, stones; honey, gold; gate, jaws.
//   2. Frigg's Fen: linen, rope; pot, anvil; apple, honey; drawstring, bough.
//   3. Ironwood: chain, rope; log, stones; herring, apple; bough, jaws.
import test_tabs { BrowserTab, css, open_blank_tab, wait }
import ./rules/parts { Part }
import ./rules/shapes { Shape }

// The rope trap is the one that the gods know from the start. The chain trap differs by its cord.
pub const rope_trap: List<Str> = ["bast rope", "driftwood log", "honeycomb", "wicker gate"]
pub const chain_trap: List<Str> = ["iron chain", "driftwood log", "honeycomb", "wicker gate"]
pub const fen_net: List<Str> = ["linen twine", "clay pot", "honeycomb", "drawstring"]

pub fn open_saved(progress: Str, address: Str = "/") -> BrowserTab {
  tab = open_blank_tab()
  tab.store(:local, "progress", progress)
  tab.visit(address)
  tab
}

// Road 1 as a new player gets it, with nets.
pub fn open_new_saga() -> BrowserTab { open_saved(`{"journal": {"seed": 1, "rules": "nets"}}`) }

// Road 1 from a save that was made before nets had rules. No saga that is begun now is like this.
pub fn open_old_saga() -> BrowserTab { open_saved(`{"journal": {"seed": 1}}`) }

pub fn choose(tab: BrowserTab, parts: [Str]) {
  for part in parts { tab.click(part) }
}

pub fn imagine(tab: BrowserTab, parts: [Str]) {
  choose(tab, parts)
  tab.click("Imagine it")
}

pub fn text_of(tab: BrowserTab, selector: Str) -> Text { tab.texts(css(selector)).join(" | ") }

// Which of `names` the elements that match `selector` have as their data-shape or data-part.
fn drawn(tab: BrowserTab, selector: Str, attribute: Str, names: [Text]) -> Text {
  names.filter(name => tab.count(css("{selector}[{attribute}={name}]")) > 0).join(" ")
}

pub fn shapes_in(tab: BrowserTab, selector: Str) -> Text {
  drawn(tab, selector, "data-shape", Shape.all.map(shape => "{shape.name}"))
}

pub fn parts_in(tab: BrowserTab, selector: Str) -> Text {
  drawn(tab, selector, "data-part", Part.all.map(part => "{part.name}"))
}

// `shape` is as its button names it, such as "Hare".
pub fn flee(tab: BrowserTab, shape: Str) {
  tab.click(shape)
  tab.click(css(".ways > button"))
  wait(2s)
}

// On the first night the gods find the chain, and Loki escapes as a fly. On the second they find
// the pot, and he is about to choose between the fly and the adder.
pub fn reach_second_dawn(tab: BrowserTab) {
  imagine(tab, chain_trap)
  flee(tab, "Fly")
  tab.click("Run until nightfall")
  imagine(tab, ["bast rope", "clay pot", "honeycomb", "drawstring"])
}

// Imagines one trap, flees, and goes on to the next night if there is one.
pub fn spend_night(tab: BrowserTab, parts: [Str], shape: Str) {
  imagine(tab, parts)
  flee(tab, shape)
  if tab.is_visible("Run until nightfall") { tab.click("Run until nightfall") }
}

// In an old saga, the gods find the jaws on the first night, and catch him three times with them.
pub fn get_bound(tab: BrowserTab) {
  spend_night(tab, ["bast rope", "driftwood log", "gold ring", "iron jaws"], "Fly")
  spend_night(tab, ["linen twine", "clay pot", "apple", "drawstring"], "Salmon")
  spend_night(tab, ["iron chain", "driftwood log", "apple", "bent bough"], "Falcon")
}

// In an old saga, he is caught on the fourth and eighth mornings, and lasts all nine.
pub fn go_free(tab: BrowserTab) {
  spend_night(tab, rope_trap, "Falcon")
  spend_night(tab, ["linen twine", "clay pot", "apple", "drawstring"], "Fly")
  spend_night(tab, ["iron chain", "driftwood log", "herring", "bent bough"], "Hare")
  spend_night(tab, ["iron chain", "clay pot", "apple", "bent bough"], "Hare")
  spend_night(tab, ["linen twine", "clay pot", "herring", "wicker gate"], "Falcon")
  spend_night(tab, ["horsehair", "clay pot", "honeycomb", "iron jaws"], "Crone")
  spend_night(tab, ["iron chain", "anvil", "gold ring", "iron jaws"], "Fly")
  spend_night(tab, ["horsehair", "anvil", "gold ring", "bent bough"], "Seal")
  spend_night(tab, ["linen twine", "river stones", "apple", "drawstring"], "Salmon")
}

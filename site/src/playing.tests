// What the page tests share: ways to open the page, to play, and to read back what it shows.
// Most of them play road 1, which begins with these parts at hand:
//
//   1. The House of Four Doors: rope, chain; log, stones; honey, gold; gate, jaws.
//   2. Frigg's Fen: linen, rope; pot, anvil; apple, honey; drawstring, bough.
//   3. Ironwood: chain, rope; log, stones; herring, apple; bough, jaws.
import json
import test_tabs { BrowserTab, css, open_blank_tab, role, wait }
import ./rules/journal { Journal, Move }
import ./rules/model { parts_of }
import ./rules/parts { Part }
import ./rules/progress { Progress }
import ./rules/shapes { Shape }
import ./rules/tools { Tool }

// The rope trap is the one that the gods know from the start. The chain trap differs by its cord.
pub const rope_trap: List<Str> = ["bast rope", "driftwood log", "honeycomb", "wicker gate"]
pub const chain_trap: List<Str> = ["iron chain", "driftwood log", "honeycomb", "wicker gate"]
pub const fen_net: List<Str> = ["linen twine", "clay pot", "honeycomb", "drawstring"]

// This net can be imagined on the first night of road 2027.
pub const first_net: List<Str> = ["linen twine", "driftwood log", "herring", "drawstring"]

pub const unsaved_notice: Str = "This game isn’t saved."

// A save to give the page. It's indented, as the page's own never is, so a test can tell if the
// page has written it again.
pub fn save_of(journal: Journal, tools: [Tool] = []) -> Text {
  json.pretty(json.encode(Progress { journal, tools }))
}

pub data Device { width: Int, height: Int, has_touch: Bool = false }

fn blank_tab_on(device: Device?) -> BrowserTab {
  tab = open_blank_tab()
  given = device else return tab
  if given.has_touch { tab.add_touch_screen() }
  tab.resize(given.width, given.height)
  tab
}

pub fn open_saved(save: Str, address: Str = "/", device: Device? = none) -> BrowserTab {
  tab = blank_tab_on(device)
  tab.store(:local, "progress", save)
  tab.visit(address)
  tab
}

// Follows a link as a newcomer would, and closes How to play.
pub fn open_link(road: Int, device: Device? = none) -> BrowserTab {
  tab = blank_tab_on(device)
  tab.visit("/?road={road}")
  tab.click("To the fire")
  tab
}

// Road 1 as a new player gets it, with nets.
pub fn open_new_saga() -> BrowserTab { open_saved(`{"journal": {"seed": 1, "rules": "nets"}}`) }

// Road 1 from a save that was made before nets had rules. No saga that is begun now is like this.
pub fn open_old_saga(device: Device? = none) -> BrowserTab {
  open_saved(`{"journal": {"seed": 1}}`, device: device)
}

const imagine_button: Str = "Imagine it"
const flee_button: Str = ".ways > button"
const camp_button: Str = "Run until nightfall"

pub fn choose(tab: BrowserTab, parts: [Str]) {
  for part in parts { tab.click(part) }
}

pub fn imagine(tab: BrowserTab, parts: [Str]) {
  choose(tab, parts)
  tab.click(imagine_button)
}

// `shape` is as its button names it, such as "Hare".
pub fn flee(tab: BrowserTab, shape: Str) {
  tab.click(shape)
  tab.click(css(flee_button))
  wait(2s)
}

// Does all that comes before a move's own button, so that a test can look at the page in between.
pub fn prepare_move(tab: BrowserTab, move: Move) {
  match move {
    :imagine(trap) => choose(tab, parts_of(trap).map(part => part.label))
    :flee(shape) => if shape != :himself { tab.click(css(".way[data-shape={shape.name}]")) }
    :make_camp => wait(2s)
  }
}

pub fn finish_move(tab: BrowserTab, move: Move) {
  match move {
    :imagine(_) => tab.click(imagine_button)
    :flee(_) => tab.click(css(flee_button))
    :make_camp => tab.click(camp_button)
  }
}

pub fn make_move(tab: BrowserTab, move: Move) {
  prepare_move(tab, move)
  finish_move(tab, move)
}

// On the first night the gods find the chain, and Loki escapes as a fly. On the second they find
// the pot, and he is about to choose between the fly and the adder.
pub fn reach_second_dawn(tab: BrowserTab) {
  imagine(tab, chain_trap)
  flee(tab, "Fly")
  tab.click(camp_button)
  imagine(tab, ["bast rope", "clay pot", "honeycomb", "drawstring"])
}

// Imagines one trap, flees, and goes on to the next night if there is one.
pub fn spend_night(tab: BrowserTab, parts: [Str], shape: Str) {
  imagine(tab, parts)
  flee(tab, shape)
  if tab.is_visible(camp_button) { tab.click(camp_button) }
}

// In an old saga, the gods find the jaws on the first night, and catch him three times with them.
pub fn get_bound(tab: BrowserTab) {
  spend_night(tab, ["bast rope", "driftwood log", "gold ring", "iron jaws"], "Fly")
  spend_night(tab, ["linen twine", "clay pot", "apple", "drawstring"], "Salmon")
  spend_night(tab, ["iron chain", "driftwood log", "apple", "bent bough"], "Falcon")
}

// In an old saga, he is caught on the fourth and eighth mornings, and lasts all nine.
pub fn go_free(tab: BrowserTab) {
  spend_night(tab, rope_trap, "Falcon")
  spend_night(tab, ["linen twine", "clay pot", "apple", "drawstring"], "Fly")
  spend_night(tab, ["iron chain", "driftwood log", "herring", "bent bough"], "Hare")
  spend_night(tab, ["iron chain", "clay pot", "apple", "bent bough"], "Hare")
  spend_night(tab, ["linen twine", "clay pot", "herring", "wicker gate"], "Falcon")
  spend_night(tab, ["horsehair", "clay pot", "honeycomb", "iron jaws"], "Crone")
  spend_night(tab, ["iron chain", "anvil", "gold ring", "iron jaws"], "Fly")
  spend_night(tab, ["horsehair", "anvil", "gold ring", "bent bough"], "Seal")
  spend_night(tab, ["linen twine", "river stones", "apple", "drawstring"], "Salmon")
}

pub fn text_of(tab: BrowserTab, selector: Str) -> Text { tab.texts(css(selector)).join(" | ") }

// Which of `names` the elements that match `selector` have as their data-shape or data-part.
fn drawn(tab: BrowserTab, selector: Str, attribute: Str, names: [Text]) -> Text {
  names.filter(name => tab.count(css("{selector}[{attribute}={name}]")) > 0).join(" ")
}

pub fn shapes_in(tab: BrowserTab, selector: Str) -> Text {
  drawn(tab, selector, "data-shape", Shape.all.map(shape => "{shape.name}"))
}

pub fn parts_in(tab: BrowserTab, selector: Str) -> Text {
  drawn(tab, selector, "data-part", Part.all.map(part => "{part.name}"))
}

// Turns to the tools, and names those that have been collected. The page's count has to agree.
pub fn tools_in(tab: BrowserTab) -> List<Text> {
  tab.click("The tools")
  headings = tab.texts(css(".invented h4"))
  expect text_of(tab, ".count") == "{headings.size} of 24 invented, in all your sagas"
  headings.map(heading => heading.strip_prefix("How we got the ") else panic("no tool is named"))
}

pub fn road_shown(tab: BrowserTab) -> Int {
  tab.click("The saga")
  road = text_of(tab, ".road").strip_prefix("Road ")?.to_int() else panic("no road is named")
  tab.click("The flight")
  road
}

// The tooltips that appear as Tab goes all the way round the page.
pub fn tips_by_keyboard(tab: BrowserTab) -> List<Text> {
  var tips = List<Text>()
  for _ in 0..tab.count(css("button, [tabindex]")) + 1 {
    tab.press("tab")
    wait(500ms)
    tips.extend(tab.texts(role(:tooltip)))
  }

  tips
}

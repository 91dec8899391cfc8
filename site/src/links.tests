// Opening a link to a road. The button that copies one is in share.tests.
import json
import test_tabs { BrowserTab, css, open_tab, role, wait }
import ./playing {
  chain_trap, choose, first_net, flee, get_bound, imagine, open_link, open_old_saga, open_saved,
  parts_in, rope_trap, save_of, shapes_in, spend_night, text_of, tools_in, unsaved_notice,
}
import ./rules/journal { Journal }
import ./rules/traps { Trap }

with test_tabs

const help: Str = "Stay free for nine nights"
const notice: Str = "That link names no road."

fn expect_first_night(tab: BrowserTab, road: Int) {
  expect text_of(tab, ".night h2") == "The first night The House of Four Doors"
  expect text_of(tab, ".warning").starts_with("The net waits")
  expect text_of(tab, ".remaining") == "Time for 3 more traps tonight"
  tab.click("The saga")
  expect text_of(tab, ".road") == "Road {road}"
  expect tab.is_visible("Nothing is written yet. A chapter is added each morning.")
  tab.click("The flight")
}

// All that a newcomer should get from a link to road 2027.
fn expect_welcome(tab: BrowserTab) {
  expect tab.is_visible(help) and tab.count(css(".night .warning")) == 1
  expect tab.address() == "/"
  tab.click("To the fire")
  expect parts_in(tab, ".tile") == "rope linen log stones honey herring gate drawstring"
  expect_first_night(tab, 2027)
}

fn slip_first_net(tab: BrowserTab) {
  imagine(tab, first_net)
  expect shapes_in(tab, ".runaway") == "seal mare"
  flee(tab, "Mare")
  expect tab.count(css(".morning .net")) == 1
  expect parts_in(tab, ".contraption > ") == "linen log herring drawstring"
  expect text_of(tab, "article h3") == "The mare slips the driftwood log"
  expect text_of(tab, ".invention h4") == "How we got the net"
  tab.click("Run until nightfall")
}

fn expect_second_night(tab: BrowserTab) {
  expect text_of(tab, "h2") == "The second night Frigg’s Fen"
  expect text_of(tab, ".captures") == "Caught 0 of 3"
}

// This leaves out the site, which a test's tab is already on.
fn copy_link(tab: BrowserTab) -> Text {
  choose(tab, ["The saga", "Copy a link to this road"])
  expect tab.is_visible("Link copied.")
  tab.click("The flight")
  tab.copied()?.strip_prefix("https://page.test") else panic("no whole link was copied")
}

test "a link opens on its road's first night, and a reload doesn't follow it again" {
  tab = open_tab("/?road=2027")
  expect_welcome(tab)
  slip_first_net(tab)
  tab.reload()
  expect_second_night(tab)
}

test "a copied link gives a friend the road, and none of the moves or tools" {
  tab = open_link(2027)
  slip_first_net(tab)
  save = tab.stored(:local, "progress")
  link = copy_link(tab)
  expect link == "/?road=2027" and tab.stored(:local, "progress") == save
  expect_second_night(tab)

  friend = open_tab(link, browser: "friend")
  expect_welcome(friend)
  expect tools_in(friend) == []
}

test "a link from a saga before nets gives its road with nets, and without its tools" {
  tab = open_saved(`{"journal": {"seed": 1}, "tools": ["bell"]}`)
  link = copy_link(tab)
  expect link == "/?road=1"
  for screen in ["The flight", "The tools", "The saga"] {
    tab.click(screen)
    expect tab.count(css(".warning")) == 0
  }

  expect text_of(tab, ".road") == "Road 1"
  friend = open_tab(link, browser: "friend")
  friend.click("To the fire")
  expect parts_in(friend, ".tile") == "rope chain log stones honey gold gate jaws"
  expect_first_night(friend, 1)
  expect tools_in(friend) == []
}

type Road = Int where 0 <= it <= 999_999

test "whatever the road, a friend's saga has the same seed and nothing else" (road: Road) {
  set_time_limit(120s)
  journal = `{"journal":{"seed":` + "{road}"
  link = copy_link(open_saved(journal + `},"tools":["bell"]}`))
  expect open_tab(link, browser: "friend").stored(:local, "progress")
    == journal + `,"rules":"nets","moves":[]},"tools":[]}`
}

test "Back doesn't follow a link again" {
  tab = open_tab("/?before")
  tab.visit("/?road=2027")
  tab.click("To the fire")
  slip_first_net(tab)
  tab.visit("/?after")
  for address in ["/", "/?before"] {
    tab.back()
    expect tab.address() == address
    expect_second_night(tab)
  }
}

test "the first road and the last can be opened" {
  (road, second, third) =
    each((0, "Frigg’s Fen", "The Dwarves’ Forge"), (999999, "The Dwarves’ Forge", "The World Tree"))

  tab = open_link(road)
  expect_first_night(tab, road)
  expect tab.name_of(css("#night-1")).cut(':').0 == second
  expect tab.name_of(css("#night-2")).cut(':').0 == third
}

test "leading zeros and the rest of the address are ignored" {
  (link, left) =
    each(("/?from=mail&road=007", "/?from=mail"), ("/?road=7&road=8&ro%61d=9#top", "/#top"))

  tab = open_tab(link)
  expect tab.address() == left
  tab.click("To the fire")
  expect parts_in(tab, ".tile") == "rope chain log pot honey apple gate bough"
  expect_first_night(tab, 7)
  expect copy_link(tab) == "/?road=7"
}

test "after a link, Start over still picks a road by chance" {
  tab = open_link(2027)
  choose(tab, ["Start over", "The saga"])
  expect text_of(tab, ".road").starts_with("Road ") and text_of(tab, ".road") != "Road 2027"
}

test "a link to the road that is being played clears the bench, in every tab" {
  first = open_old_saga()
  imagine(first, rope_trap)
  first.click("Hare")
  expect first.count(css(".way[aria-pressed=true]")) == 1
  second = open_tab("/?road=1")
  second.click("Give it up")
  for tab in [first, second] {
    expect parts_in(tab, ".contraption > ") == "" and tab.count(css(".way[aria-pressed=true]")) == 0
  }
}

test "a link opens in a browser that can't save" {
  tab = open_tab("/")
  tab.set_storage_full(true)
  tab.visit("/?road=2027")
  expect_welcome(tab)
}

// What a link asks before it erases a save, whatever another tab saves while the question is open.

test "a link replaces a saga with no move without a question, and keeps the tools" {
  (save, is_help_shown) = each(
    (`{"journal": {"seed": 1}, "tools": ["bell"]}`, false),
    (`{"journal": {"seed": 2027}, "tools": ["bell"]}`, false),
    (`{"tools": ["bell"]}`, true),
  )

  tab = open_saved(save, address: "/?road=2027")
  expect tab.is_visible(help) == is_help_shown
  if is_help_shown { tab.click("To the fire") }
  expect_first_night(tab, 2027)
  expect tools_in(tab) == ["bell"]
}

test "a link asks before it erases a saga with a move, even one on the same road" {
  (tab, road, is_over) = (open_old_saga(), each(1, 2027), each(true, false))
  if is_over { get_bound(tab) } else { spend_night(tab, rope_trap, "Hare") }
  (save, tools) = (tab.stored(:local, "progress"), tools_in(tab))
  question: Str = if is_over { "Erase this saga?" } else { "Give up this saga?" }

  tab.visit("/?road={road}")
  expect tab.is_visible(question)
  tab.click("Cancel")
  tab.reload()
  expect not tab.is_visible(question) and tab.stored(:local, "progress") == save

  tab.visit("/?road={road}")
  tab.click(if is_over { "Erase it" } else { "Give it up" })
  expect not tab.is_visible(help)
  expect_first_night(tab, road)
  expect tools_in(tab) == tools
}

test "a link asks before it erases a save that can't be read" {
  save = `{"journal": {"seed": 1, "rules": "harpoons"}, "tools": ["bell"]}`
  tab = open_saved(save, address: "/?road=2027")
  tab.click("Cancel")
  expect tab.is_visible("Light the fire") and not tab.is_visible(help)
  expect tab.stored(:local, "progress") == save

  tab.visit("/?road=2027")
  tab.click("Start afresh")
  expect_welcome(tab)
  expect tools_in(tab) == ["bell"]
}

test "a link's question says where it leads, and Start over's doesn't" {
  (tab, is_over) = (open_old_saga(), each(false, true))
  if is_over { get_bound(tab) } else { imagine(tab, chain_trap) }
  save = tab.stored(:local, "progress")
  question: Str = if is_over { "Erase this saga?" } else { "Give up this saga?" }
  detail = "Its chapters will be lost, but you keep the tools."

  tab.visit("/?road=2027")
  expect tab.is_visible(question)
  expect text_of(tab, "dialog p") == "{detail} The link that you opened leads to Road 2027."
  tab.click("Cancel")
  expect tab.count(role(:alert)) == 0 and tab.stored(:local, "progress") == save
  tab.click("Start over")
  expect tab.is_visible(question) and text_of(tab, "dialog p") == detail
}

test "a link's question about a save that can't be read says where it leads too" {
  tab = open_saved("nonsense", address: "/?road=007")
  expect tab.is_visible("Your saved game can’t be read")
  expect text_of(tab, "dialog p")
    == "It is damaged, or comes from a newer version of this page. If you start afresh, its saga and its tools will be lost. The link that you opened leads to Road 7."
}

test "a yes to a link doesn't erase a move that another tab has made since" {
  first = open_old_saga()
  imagine(first, rope_trap)
  second = open_tab("/?road=2027")
  flee(first, "Hare")
  second.click("Give it up")
  expect text_of(second, "article h3") == "The hare slips the bast rope"
}

test "if another tab's link was followed first, a yes says so until the next move, and a no doesn't" {
  imagine(open_old_saga(), chain_trap)
  (first, second) = (open_tab("/?road=5"), open_tab("/?road=6"))
  first.click("Give it up")
  save = first.stored(:local, "progress")
  answer = each("Give it up", "Cancel")
  second.click(answer)
  expect_first_night(first, 5)
  expect_first_night(second, 5)
  expect second.stored(:local, "progress") == save and first.count(role(:alert)) == 0
  expect text_of(second, "[role=alert]")
    == if answer == "Cancel" {
      ""
    } else {
      "The link to Road 6 wasn’t followed, because another tab changed the save."
    }

  match each("move", "new saga", "other tab", "reload") {
    "move" => imagine(second, rope_trap)
    "new saga" => second.click("Start over")
    "other tab" => imagine(first, rope_trap)
    else => second.reload()
  }

  expect second.count(role(:alert)) == 0
}

const bound: Str = embed "rules/old_saves/bound.json"

type Save = begun | finished | nonsense | damaged | new_road | removed

fn Save.text(self) -> Text? {
  chain = Trap { cord: :chain, weight: :log, bait: :honey, hinge: :gate }
  match self {
    :begun => save_of(Journal { seed: 1, moves: [:imagine(chain)] })
    :finished => save_of(json.decode<Journal>(bound))
    :nonsense => "nonsense"
    :damaged => save_of(Journal { seed: 1, moves: [:make_camp] }, tools: [:bell])
    :new_road => save_of(Journal { seed: 5 })
    :removed => none
  }
}

// A save that is asked about, and what another tab makes of it before the answer.
fn each_race() -> (Save, Save) {
  (each(Save.begun, :finished, :nonsense, :damaged), Save.all[each(0..Save.all.size)])
}

// Opens a save that is worth a question, by the link to road 6 or else by a button.
fn ask_about(save: Save, is_by_link: Bool) -> BrowserTab {
  text = save.text() else panic("nothing is asked without a save")
  tab = open_saved(text, address: if is_by_link { "/?road=6" } else { "/" })
  if not is_by_link {
    tab.click(if tab.is_visible("Start over") { "Start over" } else { "Light the fire" })
  }

  tab
}

// Says yes for as long as the page asks, and returns each question's title and words.
fn agree_to_all(tab: BrowserTab) -> List<Text> {
  var questions = List<Text>()
  while tab.count(css("dialog.confirm")) == 1 {
    questions.push(text_of(tab, "dialog.confirm :is(h2, p)"))
    tab.click(css("dialog.confirm .danger"))
  }

  questions
}

fn questions_about(save: Save, since: Save, is_by_link: Bool) -> List<Text> {
  tab = ask_about(save, is_by_link)
  tab.store(:local, "progress", since.text())
  questions = agree_to_all(tab)
  tab.close()
  questions
}

test "a link asks just what a button would, and says each time where it leads" {
  (save, since) = each_race()
  by_button = questions_about(save, since, false)
  expect not by_button.is_empty() and not by_button.any(question => question.contains("link"))
  expect questions_about(save, since, true)
    == by_button.map(question => "{question} The link that you opened leads to Road 6.")
}

test "a yes to a link gives its road, or else erases nothing and says so, and a no says nothing" {
  (save, since) = each_race()
  (is_heard, answer) = (each(true, false), each("yes", "no", "a button's yes"))
  tab = ask_about(save, answer != "a button's yes")
  tab.store(:local, "progress", since.text(), is_heard: is_heard)
  if answer == "no" { tab.click("Cancel") } else { _ = agree_to_all(tab) }

  // The news of the other tab's save may come only now.
  stored = tab.stored(:local, "progress")
  tab.store(:local, "progress", stored)
  wait(1s)

  said = tab.texts(role(:alert)).filter(words => words.contains("link"))
  if answer != "yes" {
    expect said == []
  } else if stored == since.text() {
    expect since != save
    expect said == ["The link to Road 6 wasn’t followed, because another tab changed the save."]
  } else {
    expect said == [] and since is not (:new_road | :removed)
    if tab.is_visible("To the fire") { tab.click("To the fire") }
    tab.click("The saga")
    expect text_of(tab, ".road") == "Road 6"
  }
}

// A link that names no road.

test "a bad link gives the first screen and a notice, until the fire is lit" {
  given = each("1000000", "-1", "1.5", "1e3", "loki", "", "9".repeat(30), "+1", "1%20", "%", "%FF")
  tab = open_tab("/?road={given}")
  expect tab.texts(role(:alert)) == [notice] and not tab.is_visible(help)
  expect tab.stored_keys(:local).is_empty()
  choose(tab, ["Light the fire", "To the fire"])
  expect text_of(tab, ".night h2").starts_with("The first night") and not tab.is_visible(notice)
}

test "a query with no road gives the first screen, and no notice" {
  tab = open_tab("/?from=mail")
  expect tab.is_visible("Light the fire") and not tab.is_visible(notice)
  expect tab.address() == "/?from=mail"
}

test "a bad link leaves a saga alone, and its notice stays until a move, a new saga or a reload" {
  tab = open_old_saga()
  imagine(tab, rope_trap)
  save = tab.stored(:local, "progress")
  tab.visit("/?road=loki")
  choose(tab, ["The saga", "The flight", "iron chain", "Start over", "Cancel"])
  wait(1m)
  expect tab.is_visible(notice) and tab.stored(:local, "progress") == save
  match each("trap", "flight", "new saga", "other tab", "reload") {
    "trap" => tab.click("Imagine it")
    "flight" => flee(tab, "Hare")
    "new saga" => choose(tab, ["Start over", "Give it up"])
    "other tab" => flee(open_tab("/"), "Hare")
    else => tab.reload()
  }

  expect not tab.is_visible(notice)
}

test "a bad link's notice goes even at a move that can't be saved" {
  tab = open_link(1)
  tab.visit("/?road=loki")
  expect tab.texts(role(:alert)) == [notice]
  tab.set_storage_full(true)
  imagine(tab, chain_trap)
  expect tab.texts(role(:alert)) == [unsaved_notice]
}

test "a bad link's notice goes at a fresh start from a save that can't be read" {
  tab = open_saved("nonsense", address: "/?road=loki")
  expect tab.is_visible(notice) and tab.stored(:local, "progress") == "nonsense"
  choose(tab, ["Light the fire", "Start afresh", "To the fire"])
  expect not tab.is_visible(notice)
}

test "a bad link's notice is in sight on a phone, and isn't printed" {
  tab = open_tab("/")
  tab.resize(360, 700)
  screen = each("first screen", "night", "morning")
  if screen != "first screen" { tab.store(:local, "progress", `{"journal": {"seed": 1}}`) }
  if screen == "morning" {
    imagine(tab, rope_trap)
    flee(tab, "Hare")
  }

  tab.visit("/?road=loki")
  box = tab.bounding_box(role(:alert))
  expect 0.0 <= box.y <= 700.0 - box.height and not tab.overflows_horizontally(css("html"))
  tab.set_printing(true)
  expect not tab.is_visible(notice)
}

// The row of nine nights, and a night's words, whether a mouse, the keyboard or a finger opens
// them.
import test_tabs { BoundingBox, BrowserTab, css, open_tab, role, wait }
import ./playing {
  Device, chain_trap, choose, flee, imagine, open_old_saga, parts_in, reach_second_dawn, rope_trap,
  spend_night, text_of, tips_by_keyboard,
}
import ./rules/road { nights }

with test_tabs

fn open_touch_screen(width: Int = 360, height: Int = 700) -> BrowserTab {
  open_old_saga(device: Device { width, height, has_touch: true })
}

fn night(number: Int) -> Text { css(".trail li:nth-child({number})") }

fn tips(tab: BrowserTab) -> List<Text> { tab.texts(role(:tooltip)) }

// What shows once a tooltip has had time to open.
fn lasting_tips(tab: BrowserTab) -> List<Text> {
  wait(1s)
  tips(tab)
}

// Whether these are the only words that show, with none of them cut off.
fn shows_whole(tab: BrowserTab, words: Str) -> Bool {
  if tips(tab) != [words] or tab.overflows_horizontally(css(".floating-panel")) { return false }
  box = tab.bounding_box(css(".floating-panel"))
  box.x >= 0.0 and box.y >= 0.0 and box.x + box.width <= tab.bounding_box(css("html")).width
}

test "the trail shows the mornings behind, and the ways out ahead" {
  tab = open_old_saga()
  reach_second_dawn(tab)
  flee(tab, "Fly")
  stop = css(".trail li:nth-child(1)")
  expect tab.attribute(stop, "aria-label") == "The House of Four Doors: escaped as a fly"
  expect tab.attribute(css(".trail [aria-current=step]"), "aria-label")
    == "Frigg’s Fen: caught as a fly"
  expect tab.attribute(css(".trail li:nth-child(3)"), "aria-label")
    == "Ironwood: falcon, hare, adder, crone"
  expect text_of(tab, ".captures") == "Caught 1 of 3"
}

test "the keyboard can read the road ahead" {
  tips = tips_by_keyboard(open_old_saga())
  expect tips.has("Ironwood: falcon, hare, adder, crone")
  expect tips.has("Franang’s Falls: salmon, seal, adder, crone")
}

test "a tap on a night shows its ways out, until another is tapped" {
  tab = open_touch_screen()
  tab.tap(night(5))
  expect tips(tab) == ["The Seal Skerry: salmon, seal, falcon, fly"]
  wait(5s)
  expect shows_whole(tab, "The Seal Skerry: salmon, seal, falcon, fly")
  tab.tap(night(9))
  expect shows_whole(tab, "Franang’s Falls: salmon, seal, adder, crone")
}

test "a tap elsewhere puts the words away, and still picks its part" {
  tab = open_touch_screen()
  save = tab.stored(:local, "progress")
  tab.tap("iron chain")
  tab.tap(night(2))
  expect tips(tab) == ["Frigg’s Fen: salmon, seal, fly, adder"]
  tab.tap("driftwood log")
  expect tips(tab) == []
  expect parts_in(tab, ".contraption > ") == "chain log"
  expect text_of(tab, ".remaining") == "Time for 3 more traps tonight"
  expect tab.stored(:local, "progress") == save
}

test "a tap on a night that is over shows how it ended" {
  tab = open_touch_screen()
  imagine(tab, chain_trap)
  flee(tab, "Fly")
  tab.click("Run until nightfall")
  tab.tap(night(1))
  expect shows_whole(tab, "The House of Four Doors: escaped as a fly")
}

test "at any size, a tap shows what a mouse gets for each night, beside it, and changes nothing" {
  set_time_limit(120s)
  (width, height) = each((360, 700), (740, 360), (1920, 1080))
  tab = open_touch_screen(width, height)
  reach_second_dawn(tab)
  choose(tab, ["anvil", "Adder"])
  (save, screen) = (tab.stored(:local, "progress"), tab.screen())
  for_a_mouse = List.filled_by(nights, index => tab.attribute(night(index + 1), "data-tip"))
  for number in 1..=nights {
    tab.tap(night(number))
    wait(1s)
    expect shows_whole(tab, for_a_mouse[number - 1] else panic("the night has no tooltip"))
    (stop, words) = (tab.bounding_box(night(number)), tab.bounding_box(css(".floating-panel")))
    expect words.overlaps(BoundingBox { ..stop, y: stop.y - 12.0, height: stop.height + 24.0 })
    expect not words.overlaps(stop)
  }

  tab.tap(css(".captures"))
  expect tab.screen() == screen and tab.stored(:local, "progress") == save
  expect tab.texts(css(".way[aria-pressed=true] b")) == ["Adder"]
}

test "a tap reaches a control that the words lie over" {
  tab = open_touch_screen()

  // With the row at the very top of the window, the words have to go below it.
  tab.scroll_by(css("h1"), 0.0, 36.0)
  tab.tap(night(5))
  (words, control) = (tab.bounding_box(role(:tooltip)), tab.bounding_box("The saga"))
  expect words.overlaps(BoundingBox { ..control, height: 4.0 })
  tab.finger_down("The saga", control.width / 2.0, 3.0)
  tab.finger_up()
  expect tips(tab) == [] and tab.is_visible(css("#book-title"))
}

test "a finger, a mouse and the keyboard take turns, and never show two nights' words at once" {
  tab = open_old_saga()
  fen = "Frigg’s Fen: salmon, seal, fly, adder"
  ironwood = "Ironwood: falcon, hare, adder, crone"
  tab.tap(night(2))
  expect shows_whole(tab, fen)

  // The browser may leave the hover on a tapped element until the mouse's second move.
  tab.hover(css("h1"))
  expect lasting_tips(tab) == [fen]
  tab.hover(night(3))
  expect lasting_tips(tab) == [ironwood]
  tab.tap(night(2))
  expect lasting_tips(tab) == [fen]
  tab.press("tab")
  expect lasting_tips(tab) == [ironwood]
  tab.tap(night(2))
  expect lasting_tips(tab) == [fen]
  tab.press("escape")
  expect lasting_tips(tab) == []
}

test "words that a finger puts away don't come back while it rests there" {
  tab = open_old_saga()
  tab.tap(night(5))
  expect shows_whole(tab, "The Seal Skerry: salmon, seal, falcon, fly")
  tab.finger_down(css("h1"), 5.0, 5.0)
  expect lasting_tips(tab) == []
}

test "a mouse's click on a night leaves no words behind" {
  tab = open_old_saga()
  tab.click(night(5))
  tab.hover(css(".captures"))
  expect lasting_tips(tab) == []
}

test "a resting mouse doesn't go on showing a road that another tab has left" {
  tab = open_old_saga()
  tab.hover(css(".trail li:nth-child(5)"))
  wait(1s)
  expect tab.texts(role(:tooltip)) == ["The Seal Skerry: salmon, seal, falcon, fly"]
  tab.store(:local, "progress", `{"journal": {"seed": 5}}`)
  wait(1s)
  expect not tab.texts(role(:tooltip)).has("The Seal Skerry: salmon, seal, falcon, fly")
}

test "the words of a tapped night follow what another tab does" {
  tab = open_touch_screen()
  tab.tap(night(1))
  other = open_tab("/")
  imagine(other, rope_trap)
  flee(other, "Hare")
  expect tips(tab) == ["The House of Four Doors: escaped as a hare"]
  tab.tap(night(5))
  tab.store(:local, "progress", `{"journal": {"seed": 5}}`)
  expect tips(tab) == ["Ægir’s Shore: salmon, seal, mare, crone"]
}

test "however a night's words were opened, another tab can't leave them out of date" {
  (tab, stop) = (open_old_saga(), css(".trail li:first-child"))
  tab.click("The tools")
  match each("mouse", "keyboard", "finger") {
    "mouse" => tab.hover(stop)
    "keyboard" => tab.press_in(css(".trail li:nth-child(2)"), "shift+tab")
    else => tab.tap(stop)
  }

  wait(1s)
  expect tab.texts(role(:tooltip)) == ["The House of Four Doors: falcon, fly, mare, hare"]
  spend_night(open_tab("/"), rope_trap, "Hare")
  expect tab.texts(role(:tooltip))
    .all(words => words == "The House of Four Doors: escaped as a hare")
  tab.hover(css("h1"))
  tab.hover(stop)
  wait(1s)
  expect tab.texts(role(:tooltip)) == ["The House of Four Doors: escaped as a hare"]
}

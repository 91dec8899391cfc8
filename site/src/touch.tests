// What a mouse can find out about the road, a finger can too.
import test_tabs { BrowserTab, css, open_blank_tab, role, wait }

with test_tabs

fn open_touch_screen(width: Int = 360, height: Int = 700) -> BrowserTab {
  tab = open_blank_tab()
  tab.add_touch_screen()
  tab.resize(width, height)
  tab.store(:local, "progress", `{"journal": {"seed": 1}}`)
  tab.visit("/")
  tab
}

fn night(number: Int) -> Text { css(".trail li:nth-child({number})") }

fn tips(tab: BrowserTab) -> List<Text> { tab.texts(role(:tooltip)) }

// Whether these are the only words that show, with none of them cut off.
fn shows_whole(tab: BrowserTab, words: Str) -> Bool {
  if tips(tab) != [words] or tab.overflows_horizontally(css(".floating-panel")) { return false }
  box = tab.bounding_box(css(".floating-panel"))
  box.x >= 0.0 and box.y >= 0.0 and box.x + box.width <= tab.bounding_box(css("html")).width
}

test "a tap on a night shows its ways out, until another is tapped" {
  tab = open_touch_screen()
  tab.tap(night(5))
  expect tips(tab) == ["The Seal Skerry: salmon, seal, falcon, fly"]
  wait(5s)
  expect shows_whole(tab, "The Seal Skerry: salmon, seal, falcon, fly")
  tab.tap(night(9))
  expect shows_whole(tab, "Franang’s Falls: salmon, seal, adder, crone")
}

// What a mouse can find out, a sighted player with only a keyboard can too.
import test_tabs { BrowserTab, css, role, wait }
import ./playing { open_road, text_of }
import ./rules/shapes { Shape }

with test_tabs

// The tooltips that appear as Tab goes all the way round the page.
fn tips_by_keyboard(tab: BrowserTab) -> List<Text> {
  var tips = List<Text>()
  for _ in 0..tab.count(css("button, [tabindex]")) + 1 {
    tab.press("tab")
    wait(500ms)
    tips.extend(tab.texts(role(:tooltip)))
  }

  tips
}

test "the keyboard can read the road ahead" {
  tips = tips_by_keyboard(open_road())
  expect tips.has("Ironwood: falcon, hare, adder, crone")
  expect tips.has("Franang’s Falls: salmon, seal, adder, crone")
}

test "the rules name the picture of each shape" {
  tab = open_road()
  tab.click("How to play")
  for shape in Shape.all {
    expect text_of(tab, ".legend li:has([data-shape={shape.name}])") == shape.label
  }
}

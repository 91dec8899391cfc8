// How to play.
import test_tabs { open_tab }
import ./playing { open_old_saga, text_of }
import ./rules/shapes { Shape }

with test_tabs

test "the rules are shown at the start, and again on request" {
  tab = open_tab("/")
  tab.click("Light the fire")
  expect tab.is_visible("Stay free for nine nights")
  tab.click("To the fire")
  tab.reload()
  expect not tab.is_visible("Stay free for nine nights")
  tab.click("How to play")
  expect tab.is_visible("Stay free for nine nights")
}

test "the rules name the picture of each shape" {
  tab = open_old_saga()
  tab.click("How to play")
  for shape in Shape.all {
    expect text_of(tab, ".legend li:has([data-shape={shape.name}])") == shape.label
  }
}

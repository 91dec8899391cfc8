import test_tabs { css }
import ./playing { get_bound, open_road, open_road_with_nets, open_saved, text_of }

with test_tabs

test "the saga names its road from the first night, with nets or without" {
  tab = if each(true, false) { open_road_with_nets() } else { open_road() }
  tab.click("The saga")
  expect text_of(tab, "#book-title + .share .road") == "Road 1"
}

test "the printed saga names its road" {
  tab = open_road()
  get_bound(tab)
  tab.click("Read the saga")
  tab.set_printing(true)
  expect text_of(tab, ".share") == "Road 1"
}

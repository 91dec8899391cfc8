import test_tabs { css, open_tab }

test "the first screen shows a net, and the four shapes that slip it" with test_tabs {
  tab = open_tab("/")
  expect tab.is_visible("Loki Invents the Net")
  expect tab.count(css(".runaway")) == 4 and tab.count(css(".held")) == 4
}

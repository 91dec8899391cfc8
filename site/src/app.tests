// The first screen, and going from one screen to another.
import test_tabs { css, open_tab }
import ./playing { choose, open_old_saga, parts_in, reach_second_dawn, shapes_in }

with test_tabs

test "the first screen shows a net, and the two shapes that slip its stones" {
  tab = open_tab("/")
  expect tab.is_visible("Loki Invents the Net")
  expect tab.count(css(".net")) == 1 and shapes_in(tab, ".runaway") == "salmon adder"
  expect tab.count(css(".held")) == 6
}

test "a half-made trap survives a look at the saga" {
  tab = open_old_saga()
  choose(tab, ["iron chain", "gold ring"])
  tab.click("The saga")
  tab.click("The flight")
  expect parts_in(tab, ".contraption > ") == "chain gold"
}

test "clicking at random breaks nothing" {
  set_time_limit(120s)
  tab = open_old_saga()
  reach_second_dawn(tab)
  tab.run_random_steps(150)
}

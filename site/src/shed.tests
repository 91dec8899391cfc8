import test_tabs { css }
import ./playing { get_bound, open_old_saga, rope_trap, spend_night, text_of, tools_in }

with test_tabs

test "at first, every tool is only a recipe" {
  tab = open_old_saga()
  tab.click("The tools")
  expect text_of(tab, ".count") == "0 of 24 invented, in all your sagas"
  expect tab.count(css(".missing li")) == 24
  expect tab.is_visible("Needs the linen twine and the drawstring")
}

test "tools are kept from saga to saga, and each counts once" {
  tab = open_old_saga()
  get_bound(tab)
  tab.click("The saga")
  tab.click("Try this road again")
  tab.click("Erase it")
  spend_night(tab, rope_trap, "Hare")
  spend_night(tab, ["bast rope", "clay pot", "honeycomb", "drawstring"], "Adder")
  spend_night(tab, ["bast rope", "driftwood log", "apple", "iron jaws"], "Crone")
  tab.reload()
  expect tools_in(tab) == ["basket", "tongs", "rolling pin", "bell", "candle"]
  expect tab.count(css(".missing li")) == 19
}

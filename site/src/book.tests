import test_tabs { css }
import ./playing {
  flee, get_bound, go_free, imagine, open_old_saga, parts_in, shapes_in, spend_night, text_of,
}

with test_tabs

test "the saga is blank until the first morning" {
  tab = open_old_saga()
  tab.click("The saga")
  expect tab.is_visible("Nothing is written yet. A chapter is added each morning.")
  expect tab.count(css(".leaf")) == 0
}

test "nine mornings with two captures set Loki free, and the saga tells each" {
  set_time_limit(120s)
  tab = open_old_saga()
  go_free(tab)
  expect text_of(tab, ".captures") == "Caught 2 of 3"
  expect text_of(tab, ".ending h3") == "Loki goes free"
  tab.click("Read the saga")
  expect text_of(tab, ".tally") == "9 traps imagined · 7 escapes · 8 tools invented"
  expect tab.texts(css(".leaf h3")) == [
    "The first morning The falcon slips the wicker gate",
    "The second morning The fly slips the clay pot",
    "The third morning The hare slips the bast rope",
    "The fourth morning The hare is caught",
    "The fifth morning The falcon slips the wicker gate",
    "The sixth morning The crone slips the iron jaws",
    "The seventh morning The fly slips the iron chain",
    "The eighth morning The seal is caught",
    "The ninth morning The salmon slips the iron chain",
  ]

  tools = tab.texts(css(".leaf h4")).map(heading => heading.replace("How we got the ", ""))
  expect tools.join(", ") == "basket, bell, rolling pin, cradle, comb, padlock, anchor, quern"
  expect parts_in(tab, ".leaf:nth-of-type(4) .contraption > ") == "chain pot apple gate"
  expect shapes_in(tab, ".leaf .runner.trapped") == "seal hare"
  expect text_of(tab, ".leaf:nth-of-type(4) > p").contains("blood brothers")
  expect text_of(tab, ".leaf:nth-of-type(8) > p").contains("offered them his head")
  expect text_of(tab, ".epilogue p").contains("kept the net to himself")
}

test "the third capture binds him" {
  tab = open_old_saga()
  get_bound(tab)
  expect text_of(tab, ".ending h3") == "Loki is bound"
  tab.click("Read the saga")
  expect tab.is_focused(css("#book-title"))
  expect text_of(tab, ".tally") == "3 traps imagined · 0 escapes · 3 tools invented"
  expect text_of(tab, ".epilogue p").contains("a trap that owed 1 of its 4 parts to his own fire")
}

test "nights of several traps are told in full, and a part is traced to its first finding" {
  tab = open_old_saga()
  imagine(tab, ["bast rope", "river stones", "gold ring", "iron jaws"])
  imagine(tab, ["iron chain"])
  spend_night(tab, ["bast rope", "driftwood log", "honeycomb"], "Mare")
  spend_night(tab, ["bast rope", "clay pot", "honeycomb", "drawstring"], "Adder")
  imagine(tab, ["iron chain", "driftwood log", "apple", "iron jaws"])
  imagine(tab, ["bast rope"])
  flee(tab, "Crone")
  expect parts_in(tab, ".contraption > ") == "chain pot apple jaws"
  sources = text_of(tab, ".reasons small").replace("from your ashes, on the ", "")
  expect sources == "first night | second night | third night | first night"

  tab.click("The saga")
  expect text_of(tab, ".tally") == "6 traps imagined · 3 escapes · 3 tools invented"
  first = text_of(tab, ".leaf:nth-of-type(1) > p")
  expect first.contains(
    "three traps and burned them, but at dawn wise Kvasir raked the iron jaws and the iron chain out"
  )
  expect not first.contains("his own devising")
}

test "the printed saga has its chapters and ending, and no controls" {
  tab = open_old_saga()
  get_bound(tab)
  tab.click("Read the saga")
  expect tab.is_visible("Print the saga") and tab.is_visible("The tools")
  tab.set_printing(true)
  expect tab.count(css(".leaf")) == 3 and text_of(tab, ".epilogue h3") == "Loki is bound"
  expect not tab.is_visible("Print the saga") and not tab.is_visible("The tools")
}

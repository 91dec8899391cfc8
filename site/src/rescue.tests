// What starting afresh keeps from a save that can't be read.
import test_tabs { BrowserTab, css }
import ./playing { choose, open_saved, text_of }

with test_tabs

fn collection(tab: BrowserTab) -> List<Text> {
  tab.click("The tools")
  tab.texts(css(".invented h4")).map(heading => heading.replace("How we got the ", ""))
}

test "one bad move costs the saga, and not the tools" {
  save = `{"journal": {"seed": 1, "moves": [{"flee": "wolf"}]}, "tools": ["net", "bell"]}`
  tab = open_saved(save)
  choose(tab, ["Light the fire", "Cancel"])
  expect tab.stored(:local, "progress") == save
  choose(tab, ["Light the fire", "Start afresh", "To the fire"])
  expect text_of(tab, "h2").starts_with("The first night")
  expect collection(tab) == ["net", "bell"]
  tab.reload()
  expect collection(tab) == ["net", "bell"]
  expect text_of(tab, ".count") == "2 of 24 invented, in all your sagas"
  expect tab.stored(:local, "progress.unread") == save
}

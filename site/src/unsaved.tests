// Play that the browser wouldn't save.
import test_tabs { BrowserTab, css, open_tab, role }
import ./playing { choose, flee, imagine, old_trap, opening, parts_in, text_of }

with test_tabs

const notice: Str = "This game isn’t saved."

fn open_link() -> BrowserTab {
  tab = open_tab("/?road=1")
  tab.click("To the fire")
  tab
}

fn expect_one_tool(tab: BrowserTab, tool: Str) {
  tab.click("The tools")
  expect text_of(tab, ".invented h4") == "How we got the {tool}"
  expect text_of(tab, ".count").starts_with("1 of 24")
}

test "every screen says that the game isn't saved, until a move saves all of it" {
  tab = open_link()
  expect not tab.is_visible(notice)
  tab.set_storage_full(true)
  imagine(tab, opening)
  expect tab.texts(role(:alert)) == [notice] and not tab.is_visible("Dismiss")
  flee(tab, "Fly")
  for screen in ["The tools", "The saga", "The flight"] {
    tab.click(screen)
    expect tab.texts(role(:alert)) == [notice]
  }

  tab.set_storage_full(false)
  tab.click("Run until nightfall")
  expect not tab.is_visible(notice)
  tab.reload()
  expect text_of(tab, "h2").starts_with("The second night")
  expect_one_tool(tab, "cradle")
}

test "another tab's save wins over unsaved play, and the first tab then saves as usual" {
  first = open_link()
  first.set_storage_full(true)
  imagine(first, opening)
  first.set_storage_full(false)
  second = open_tab("/")
  imagine(second, old_trap)
  save = second.stored(:local, "progress")
  second.close()

  if parts_in(first, ".find").contains("chain") { flee(first, "Mare") }
  expect text_of(first, "h2").starts_with("The first night")
  expect text_of(first, ".remaining") == "Time for 2 more traps tonight"
  expect parts_in(first, ".find") == "rope log honey gate"
  expect not first.is_visible(notice) and first.stored(:local, "progress") == save

  flee(first, "Hare")
  first.reload()
  expect text_of(first, "article h3") == "The hare slips the bast rope"
  expect_one_tool(first, "basket")
}

import test_tabs { css, role }
import ./playing { choose, get_bound, open_new_saga, open_old_saga, open_saved, save_of, text_of }
import ./rules/journal { Journal }

with test_tabs

const button: Str = "Copy a link to this road"

type RefusingCopier {}

RefusingCopier is Copier {
  fn write(self, _text: Str) -> Copier.write { :refused }
}

test "the saga names its road from the first night, with nets or without" {
  tab = if each(true, false) { open_new_saga() } else { open_old_saga() }
  tab.click("The saga")
  expect text_of(tab, "#book-title + .share .road") == "Road 1"
}

test "the printed saga names its road, and has nothing of the link" {
  tab = open_old_saga()
  get_bound(tab)
  tab.click("Read the saga")
  tab.click(button)
  tab.set_printing(true)
  expect text_of(tab, ".share") == "Road 1"
}

test "the keyboard copies the link" {
  tab = open_old_saga()
  tab.click("The saga")
  tab.press_in(css("#book-title"), "tab")
  expect tab.is_focused(button) and not tab.is_visible("Link copied.")
  tab.press(each("enter", "space"))
  expect tab.texts(role(:status)) == ["Link copied."] and tab.is_focused(button)
  expect tab.copied() == "https://page.test/?road=1" and tab.count(css("#link")) == 0
}

test "if the browser won't copy, the link is shown, and has the focus"
    with Copier = RefusingCopier {} {
  folder = "loki".repeat(30)
  tab = open_saved(`{"journal": {"seed": 999999}}`, address: "/{folder}/?from=mail#top")
  tab.resize(360, 700)
  choose(tab, ["The saga", button])
  link = text_of(tab, "#link")
  expect link.starts_with("http") and link.ends_with("/{folder}/?road=999999")
  expect not tab.is_visible("Link copied.") and not tab.overflows_horizontally(css("html"))
  expect tab.is_focused(css("#link"))
  tab.resize(320, 700)
  expect not tab.overflows_horizontally(css(".book"))
  tab.set_printing(true)
  expect text_of(tab, ".share") == "Road 999999"
}

test "when another tab changes the road, so do the number and the link" {
  tab = open_old_saga()
  choose(tab, ["The saga", button])
  tab.store(:local, "progress", `{"journal": {"seed": 5}}`)
  expect text_of(tab, ".road") == "Road 5" and not tab.is_visible("Link copied.")
  tab.click(button)
  expect tab.copied() == "https://page.test/?road=5"
}

test "a seed that no link can name is shown, with no link to copy" {
  seed = each(-1, 1000000)
  tab = open_saved(save_of(Journal { seed }))
  tab.click("The saga")
  expect text_of(tab, ".share") == "Road {seed}" and not tab.is_visible(button)
}

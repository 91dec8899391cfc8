// What a mouse can find out, a sighted player with only a keyboard can too.
import test_tabs { css }
import ./playing { choose, flee, open_old_saga, reach_second_dawn, tips_by_keyboard }

with test_tabs

test "on every screen, Tab reaches each tooltip that the rules don't spell out" {
  tab = open_old_saga()
  reach_second_dawn(tab)
  screen = each("night", "morning", "The saga", "The tools")
  if screen != "night" { flee(tab, "Fly") }
  if screen.starts_with("The") { tab.click(screen) }

  // The small pictures of shapes are too many to stop at, and the rules name them.
  expect Set.of(tips_by_keyboard(tab)).size == tab.count(css("[data-tip]:not(.token)"))
  expect tab.count(css("[title], svg title")) == 0
}

test "in a narrow window, the smoke doesn't hide the part that has the focus" {
  tab = open_old_saga()
  tab.resize(700, 620)
  tab.focus("Falcon")
  for _ in 0..8 { tab.press("shift+tab") }
  expect tab.is_focused("bast rope")
  expect not tab.bounding_box("bast rope").overlaps(tab.bounding_box(css(".scene")))
}

test "the control that has the focus is in sight, in either direction and at any size" {
  set_time_limit(120s)
  (width, height) = each((360, 700), (720, 600), (640, 400), (1000, 700), (1280, 800))
  tab = open_old_saga()
  tab.resize(width, height)
  reach_second_dawn(tab)
  choose(tab, ["anvil", "Adder"])
  for key in ["tab", "shift+tab"] {
    for _ in 0..tab.count(css("button, [tabindex]")) {
      tab.press(key)
      if tab.count(css("button:focus")) == 0 { continue }
      control = tab.bounding_box(css("button:focus"))
      expect 0.0 < control.y + control.height / 2.0 < F64(height)
      expect not control.overlaps(tab.bounding_box(css(".scene")))
    }
  }
}

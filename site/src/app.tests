import test_tabs { open_tab }

test "each part is listed with the shapes that slip it" with test_tabs {
  expect open_tab("/").is_visible("bast rope: hare, adder")
}

import test_tabs { css, open_tab, wait }

test "the pond is painted darker and bluer than the mud around it" with test_tabs {
  tab = open_tab("/")
  wait(100ms)
  box = tab.bounding_box(css("#pond"))
  water = tab.color_at(css("#pond"), box.width / 8.0, box.height / 2.0)
  mud = tab.color_at(css("#pond"), 5.0, box.height - 5.0)
  expect water.b > 2 * water.r and mud.r > water.r
}

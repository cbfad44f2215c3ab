import test_tabs { css, open_tab, wait }

test "the page opens on dark blue water" with test_tabs {
  tab = open_tab("/")
  wait(100ms)
  water = tab.color_at(css(".sea"), 20.0, 20.0)
  expect water.a == 255 and water.r < water.g < water.b < 140
}

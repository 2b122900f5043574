import test_tabs { css, open_tab, wait }

with test_tabs

test "the dragon is drawn, and dragging turns it" {
  tab = open_tab("/")
  tab.resize(1200, 800)
  wait(100ms)
  before = tab.color_at(css("#stage"), 600.0, 370.0)
  expect before.a == 255
  tab.point_at(css("#stage"), 100.0, 100.0)
  tab.pointer_down()
  tab.point_at(css("#stage"), 250.0, 100.0)
  tab.pointer_up()
  wait(100ms)
  expect tab.color_at(css("#stage"), 600.0, 370.0) != before
}

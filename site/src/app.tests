import test_tabs { css, open_tab, wait }

with test_tabs

test "the ground is drawn in the middle of the stage, with the dunes showing round it" {
  tab = open_tab("/")
  wait(100ms)
  box = tab.bounding_box(css("#desert"))
  expect tab.color_at(css("#desert"), box.width / 2.0, box.height / 2.0).a == 255
  expect tab.color_at(css("#desert"), 5.0, 5.0).a == 0
}

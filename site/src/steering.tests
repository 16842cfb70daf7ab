import test_tabs { BrowserTab, css }
import ./player { color_at, open_game, spot, standing, text_of, wait_for_paint, walk }

with test_tabs

fn point_at(tab: BrowserTab, x: F64, y: F64) {
  (across, down) = spot(tab, x, y)
  tab.point_at(css("#desert"), across, down)
  wait_for_paint()
}

fn click_at(tab: BrowserTab, x: F64, y: F64) {
  point_at(tab, x, y)
  tab.pointer_down()
  tab.pointer_up()
}

test "a click takes one step toward it, unless it's on the traveler" {
  tab = open_game()
  click_at(tab, 5.0, 1.0)
  expect standing(tab) == "column 2, row 3 with 8"
  click_at(tab, 1.0, 1.0)
  click_at(tab, 1.0, 1.0)
  tab.right_click(css("#desert"))
  expect standing(tab) == "column 2, row 2 with 7"
  tab.click("Step west")
  expect standing(tab) == "column 1, row 2 with 6"
}

test "a swipe takes one step, and one that's interrupted takes none" {
  tab = open_game()
  tab.finger_down(css("#desert"), 600.0, 200.0)
  tab.finger_move(css("#desert"), 900.0, 200.0)
  tab.cancel_touch()
  expect text_of(tab, ".canteen") == "9 sips left"
  tab.finger_down(css("#desert"), 600.0, 200.0)
  tab.finger_move(css("#desert"), 630.0, 400.0)
  tab.finger_up()
  expect standing(tab) == "column 1, row 4 with 8"
}

test "pointing shows a pale arrow on a mirage that would move, and a gold bar on one that wouldn't" {
  tab = open_game()
  expect color_at(tab, 3.42, 2.0).b < 240
  point_at(tab, 6.0, 2.0)
  expect color_at(tab, 3.42, 2.0).b == 255
  walk(tab, "EE")
  expect color_at(tab, 5.5, 2.08).r < 240
  point_at(tab, 5.0, 2.0)
  expect color_at(tab, 5.5, 2.08).r == 255
}

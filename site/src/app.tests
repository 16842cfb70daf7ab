import test_tabs { css, wait }
import ./player { color_at, open_game, row_seen }

with test_tabs

test "the ground is drawn in the middle of the stage, with the dunes showing round it" {
  tab = open_game()
  expect color_at(tab, 0.0, 0.0).a == 255 and color_at(tab, 6.0, 4.0).a == 255
  expect color_at(tab, -1.0, 0.0).a == 0 and color_at(tab, 7.0, 4.0).a == 0
}

test "the first desert is drawn as it's charted" {
  tab = open_game()
  expect row_seen(tab, 1) == ". . . . . . ."
  expect row_seen(tab, 2) == "@ . . o . . #"
}

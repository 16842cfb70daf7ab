import test_tabs { css }
import ./player { open_game, wait_for_paint }

// A drawing can start with 30 sips, and have eleven wells.
test "the last row of drops is always more than half full" {
  longest = each(15, 30)
  for drops in 1..=85 {
    length = row_length(drops, longest)
    expect length <= longest and 2 * ((drops - 1) % length + 1) > length
  }
}

test "on a phone the drops fill even rows, beside the count of steps" with test_tabs {
  (stop, wanted) = each((1, "9"), (10, "10 9"), (18, "12 12"))
  tab = open_game("/?desert={stop}")
  tab.resize(360, 640)
  wait_for_paint()
  var rows = Map<Int, Int>()
  for drop in tab.bounding_boxes(css(".drop")) {
    rows.get_or_insert(drop.y.round().to_int_clamped(), 0) += 1
  }

  expect rows.values().map(count => "{count}").join(" ") == wanted
  expect not tab.overflows_horizontally(css(".gauges, .canteen"))
}

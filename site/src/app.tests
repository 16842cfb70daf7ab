import test_tabs { css }
import ./player { color_at, open_game, row_seen, text_of, wait_for_paint, wait_to_settle, walk }

with test_tabs

test "the ground is drawn in the middle of the stage, with the dunes showing round it" {
  tab = open_game()
  expect color_at(tab, 0.0, 0.0).a == 255 and color_at(tab, 6.0, 4.0).a == 255
  expect color_at(tab, -1.0, 0.0).a == 0 and color_at(tab, 7.0, 4.0).a == 0
}

test "the first desert is drawn as it's charted" {
  tab = open_game()
  expect row_seen(tab, 1) == ". . . . . . ."
  expect row_seen(tab, 2) == "@ . . o . . #"
}

test "the oasis retreats until the rock stops it, and each step costs a sip" {
  tab = open_game()
  expect text_of(tab, ".canteen") == "9 sips left"
  walk(tab, "E")
  expect row_seen(tab, 2) == ". @ . . o . #"
  walk(tab, "EE")
  expect row_seen(tab, 2) == ". . . @ . o #"
  expect text_of(tab, ".report") == "You step east, but the oasis can't."
  expect tab.name_of(css("#desert")).contains("Mirage oasis at column 6, row 3.")
  expect tab.count(css(".drop")) == 9 and tab.count(css(".drop.full")) == 6
  walk(tab, "EW")
  expect tab.is_visible("Water, at last") and text_of(tab, ".canteen") == "5 sips left"
}

test "a step into the dunes is refused, and costs nothing" {
  tab = open_game()
  walk(tab, "W")
  expect text_of(tab, ".report") == "The dunes are too soft to walk on."
  expect text_of(tab, ".canteen") == "9 sips left" and tab.is_disabled("Undo")
}

test "a dry canteen stops the walk, until it's undone or restarted" {
  tab = open_game()
  walk(tab, "NSNSNSNSNE")
  expect tab.is_visible("The canteen is dry") and text_of(tab, ".canteen") == "0 sips left"
  tab.click("Undo")
  expect not tab.is_visible("The canteen is dry") and text_of(tab, ".canteen") == "1 sip left"
  tab.click("Restart")
  tab.press("z")
  expect text_of(tab, ".canteen") == "9 sips left"

  // The button that had the focus is now disabled, and the keys have to go on working.
  tab.press("d")
  expect text_of(tab, ".canteen") == "8 sips left"
}

test "holding a key down doesn't drain the canteen" {
  tab = open_game()
  tab.key_down("right")
  tab.key_repeat("right")
  tab.key_up("right")
  expect text_of(tab, ".canteen") == "8 sips left"
}

test "the desert turns green on arrival, and back to clay if that's undone" {
  tab = open_game()
  walk(tab, "EEEE")
  expect color_at(tab, 3.0, 1.0).g > color_at(tab, 3.0, 1.0).r
  tab.press("z")
  wait_to_settle()
  expect color_at(tab, 3.0, 1.0).g < color_at(tab, 3.0, 1.0).r
  expect row_seen(tab, 2) == ". . . @ . o #"
}

test "the whole game fits on a phone, whichever way it's held" {
  (width, height) = each((360, 640), (780, 360))
  tab = open_game("/?desert=18")
  tab.resize(width, height)
  wait_for_paint()
  expect not tab.overflows_horizontally(css("html"))
  for part in [".canteen", ".tools", "#desert", ".panel"] {
    box = tab.bounding_box(css(part))
    expect box.y + box.height <= F64(height)
  }
}

test "a well fills the canteen once, and undoing that step empties it again" {
  tab = open_game("/?desert=11")
  walk(tab, "SWWW")
  expect text_of(tab, ".report") == "You turn a well solid, and draw 5 sips."
  expect text_of(tab, ".canteen") == "8 sips left" and tab.count(css(".drop.full")) == 8
  walk(tab, "NS")
  expect text_of(tab, ".canteen") == "6 sips left"
  for _ in 0..3 { tab.press("z") }
  expect text_of(tab, ".canteen") == "4 sips left"
}

test "pressing things at random breaks nothing" {
  set_time_limit(180s)
  open_game("/?desert=13").run_random_steps(80)
}

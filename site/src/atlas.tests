import test_tabs { css }
import ./player { open_game, stars_on_map, text_of, wait_for_outside_change, wait_for_paint, walk }

with test_tabs

test "the map lists every desert with its stars, and leads to the one that's chosen" {
  tab = open_game("/?desert=2")
  walk(tab, "NNEWEEEE")
  expect stars_on_map(tab) == "2 of 60 stars"
  tab.press("m")
  expect tab.count(css(".stop")) == 20
  expect text_of(tab, ".stop[aria-current]") == "2. Out of Line"
  expect tab.count(css(".stop .lit")) == 2 and tab.count(css(".stop[aria-current] .lit")) == 2
  tab.click(css(".name", text: "16. Moonrise"))
  expect tab.count(css("dialog")) == 0 and text_of(tab, ".titles h2") == "Moonrise 16 of 20"
  walk(tab, "W")
  expect text_of(tab, ".canteen") == "17 sips left"
}

test "looking at the map doesn't disturb a walk" {
  tab = open_game()
  walk(tab, "E")
  tab.click("Map")
  walk(tab, "E")
  tab.click(css(".stop[aria-current]"))
  expect tab.count(css("dialog")) == 0 and text_of(tab, ".canteen") == "8 sips left"
}

test "each miniature shows its own desert" {
  tab = open_game()
  tab.click("Map")
  wait_for_paint()

  // Only the first desert has its oasis in the very middle.
  for (stop, has_oasis) in [(1, true), (2, false)] {
    canvas = css(".stop[href='?desert={stop}'] canvas")
    box = tab.bounding_box(canvas)
    color = tab.color_at(canvas, box.width / 2.0, box.height * 0.53)
    expect (color.b > color.r) == has_oasis
  }
}

test "the map marks a walk from its first step until it arrives, even in another tab" {
  (tab, other) = (open_game("/?desert=2"), open_game("/?desert=1"))
  tab.click("Map")
  expect tab.count(css(".progress")) == 0 and tab.count(css(".unfinished")) == 0
  walk(other, "E")
  expect text_of(tab, ".stop[href='?desert=1'] .progress") == "1 step in"
  expect tab.count(css(".progress")) == 1
  walk(other, "EEE")
  expect tab.count(css(".progress")) == 0
  other.press("z")
  wait_for_outside_change()
  expect text_of(tab, ".progress") == "3 steps in"
}

import test_tabs
import ./player { color_at, open_game, text_of, wait_for_paint, wait_for_search, walk }

with test_tabs

test "a hint names the next step and marks it, until the player moves" {
  tab = open_game("/?desert=2")
  walk(tab, "NE")
  expect color_at(tab, 1.15, 1.15).r < 255
  tab.click("Hint")
  wait_for_search()
  wait_for_paint()
  expect text_of(tab, ".report") == "Go north. You can be at the oasis in 4 steps."
  expect color_at(tab, 1.15, 1.15).r == 255 and text_of(tab, ".canteen") == "10 sips left"
  walk(tab, "N")
  expect text_of(tab, ".report") == "You step north, and so does every mirage."
}

test "when there's no way on, a hint offers to go back to where there was" {
  tab = open_game()
  walk(tab, "NSNSNSNSN")
  tab.press("h")
  wait_for_search()
  wait_for_paint()
  expect text_of(tab, ".report") == "No way on was found, but there was one 5 steps ago."
  expect color_at(tab, 1.15, 1.15).r < 255
  tab.click("Go back")
  expect text_of(tab, ".canteen") == "5 sips left" and not tab.is_visible("Go back")
}

test "a hint doesn't pass off a search that gave up as a dead end" {
  set_time_limit(120s)
  tab = open_game("/?desert=drawn-w0w0r0000d00000rrw000t00wo0000000000r0000r")
  walk(tab, "SNE")
  tab.press("h")
  wait_for_search()
  said = text_of(tab, ".report")
  walk(tab, "WNNNEESESSWWSEEEE")
  expect tab.is_visible("Water, at last")
  expect said == "There was a way on 1 step ago. There may be a later one, but the search gave up."
}

test "a hint that comes after the player has moved is dropped" {
  tab = open_game()
  tab.press("h")
  expect text_of(tab, ".report") == "Looking for a way…"
  walk(tab, "N")
  expect text_of(tab, ".report") == "You step north, and so does every mirage."
}

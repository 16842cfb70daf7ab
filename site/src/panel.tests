import test_tabs { css }
import ./player { open_game, standing, text_of, wait_for_paint, wait_for_search, walk }

with test_tabs

test "steps that are taken back can be redone, until another step is taken" {
  tab = open_game("/?desert=2")
  expect tab.is_disabled("Redo")
  walk(tab, "NNE")
  expect text_of(tab, ".taken") == "3 steps taken"
  tab.click("Restart")
  expect standing(tab) == "column 1, row 4 with 12" and text_of(tab, ".taken") == "0 steps taken"
  for _ in 0..3 { tab.click("Redo") }
  expect standing(tab) == "column 2, row 2 with 9" and tab.is_disabled("Redo")
  tab.click("Restart")
  walk(tab, "NW")
  expect text_of(tab, ".taken") == "1 step taken"
  tab.click("Redo")
  expect standing(tab) == "column 1, row 2 with 10" and tab.is_enabled("Redo")
  walk(tab, "S")
  expect standing(tab) == "column 1, row 3 with 9" and tab.is_disabled("Redo")
}

test "the steps that a hint takes back lie ahead too" {
  tab = open_game()
  walk(tab, "NSNSNSNSN")
  tab.press("h")
  wait_for_search()
  tab.click("Go back")
  for _ in 0..5 { tab.press("y") }
  expect standing(tab) == "column 1, row 2 with 0" and tab.is_disabled("Redo")
}

test "on a phone every button fits, and neither Redo nor the desert moves, whatever is going on" {
  set_time_limit(120s)
  (width, height) = each((360, 640), (780, 360))
  tab = open_game()
  tab.resize(width, height)
  wait_for_paint()
  places = (tab.bounding_box("Redo"), tab.bounding_box(css("#desert")))
  walk(tab, "EEEE")
  for button in ["Undo", "Watch my best", "Play", "Back to my walk", "Redo"] {
    expect (tab.bounding_box("Redo"), tab.bounding_box(css("#desert"))) == places
    expect not tab.overflows_horizontally(css("html, .panel, .line, .line > *, .gauges"))
    tab.click(button)
  }
}

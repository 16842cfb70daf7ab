// Playing a drawing whose link has a number of sips.
import test_tabs { css }
import ./player { line_drawing, load, open_game, standing, text_of, wait_for_search, walk }

with test_tabs

test "a number makes a desert of its own, even if Automatic packs the same" {
  tab = open_game("/?desert={line_drawing}")
  expect standing(tab) == "column 1, row 3 with 7"
  walk(tab, "E")
  load(tab, "/?desert={line_drawing}-7")
  expect standing(tab) == "column 1, row 3 with 7" and text_of(tab, ".taken") == "0 steps taken"
  walk(tab, "EE")
  tab.click("Map")
  expect tab.texts(css(".unfinished a"))
    == ["Drawn by a player, 7 sips 2 steps in", "Drawn by a player 1 step in"]
  tab.click(css(".unfinished a:last-child"))
  wait_for_search()
  expect standing(tab) == "column 2, row 3 with 6"
  tab.back()
  wait_for_search()
  expect standing(tab) == "column 3, row 3 with 5"
}

test "a walk is sent with its number, and is a best only under that number" {
  tab = open_game("/?desert={line_drawing}-30")
  walk(tab, "EEEE")
  expect tab.is_visible("Water, at last") and text_of(tab, ".canteen") == "26 sips left"
  expect tab.is_visible("Watch my best")
  tab.click("Copy this walk")
  sent = "/?desert={line_drawing}-30&walk=EEEE"
  expect tab.copied() is some(link) and link.ends_with(sent)
  load(tab, sent)
  expect tab.is_visible("Step 0 of 4") and text_of(tab, ".canteen") == "30 sips left"
  tab.click("Copy a link")
  expect tab.copied() is some(link) and link.ends_with("/?desert={line_drawing}-30")
  for other in [line_drawing, "{line_drawing}-29"] {
    load(tab, "/?desert={other}")
    expect tab.is_visible("Hint") and not tab.is_visible("Watch my best")
  }
}

test "a hint goes by the number" {
  tab = open_game("/?desert={line_drawing}-6")
  walk(tab, "NSNSNS")
  expect tab.is_visible("The canteen is dry")
  tab.press("h")
  wait_for_search()
  expect text_of(tab, ".report") == "No way on was found, but there was one 4 steps ago."
  tab.click("Go back")
  expect text_of(tab, ".taken") == "2 steps taken" and text_of(tab, ".canteen") == "4 sips left"
}

test "a well gives five, even past 30" {
  tab = open_game("/?desert=drawn-0000000t0wr0000000000000o00r00000000000000-30")
  walk(tab, "E")
  expect tab.name_of(css("#desert")).contains("Solid well")
  expect text_of(tab, ".canteen") == "34 sips left" and tab.count(css(".drop.full")) == 34
}

test "the stars go by the shortest route on the water that's given" {
  (sips, verdict, stars) = each((1, "There's no shorter way.", 3), (4, "It can be done in 4.", 2))
  tab = open_game("/?desert=drawn-00000000000000t00o00r0000000w000000r000000-{sips}")
  walk(tab, "SNEEEE")
  expect text_of(tab, ".verdict") == "You took 6 steps. {verdict}"
  expect tab.name_of(css(".words .stars")) == "{stars} of 3 stars"
}

// The last is well spelled, but the route takes four sips.
test "a link leads nowhere if its ending is wrong, or its number is too small" {
  ending = each("-0", "-31", "-07", "-x", "-12-12", "-", "-%2B7", "-3")
  tab = open_game("/?desert={line_drawing}{ending}")
  expect tab.is_visible("That link doesn't lead to a desert.") and tab.address() == "/?desert=1"
}

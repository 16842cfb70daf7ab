import test_tabs { BrowserTab, css }
import ./commands
import ./player {
  choose_on_map, line_drawing, load, open_game, row_seen, text_of, wait_for_paint, wait_to_settle,
  walk,
}

with test_tabs

test "Enter goes on to the next desert, and Back returns" {
  tab = open_game()
  expect not tab.is_visible("Next desert")
  walk(tab, "EEEE")
  tab.press("enter")
  wait_for_paint()
  expect text_of(tab, ".titles h2") == "Out of Line 2 of 20"
  expect tab.title() == "Out of Line · Corner the Mirage"
  expect row_seen(tab, 1) == ". . . . . . #" and row_seen(tab, 3) == "@ . . o . . ."
  walk(tab, "N")
  expect text_of(tab, ".canteen") == "11 sips left"
  tab.back()
  expect text_of(tab, ".titles h2") == "First Light 1 of 20"
  expect text_of(tab, ".canteen") == "9 sips left"
}

test "a link opens its desert, and a broken one says so" {
  tab = open_game("/?desert=11")
  expect text_of(tab, ".titles h2") == "Sweet Water 11 of 20"
  tab.visit("/?desert=21")
  expect tab.is_visible("That link doesn't lead to a desert.")
  expect text_of(tab, ".titles h2") == "First Light 1 of 20" and tab.address() == "/?desert=1"
}

test "a drawing's link opens only if there's a route through it" {
  tab = open_game("/?desert={line_drawing}")
  expect text_of(tab, ".titles h2") == "Lines in the Sand Drawn by a player"
  expect text_of(tab, ".canteen") == "7 sips left"
  load(tab, "/?desert=drawn-00000000000000t00o000000000000000000000000")
  expect tab.is_visible("That link doesn't lead to a desert.") and tab.address() == "/?desert=1"
}

test "the journey leads on into the wilds, and going Back calls off the search" {
  set_time_limit(120s)
  tab = open_game("/?desert=20")
  walk(tab, "WWWSSESEENNNENWWESSSSEWWWNWNN")
  tab.click("Next desert")
  expect tab.is_visible("Crossing the dunes…")
  tab.back()
  wait_to_settle()
  expect text_of(tab, ".titles h2") == "The Last Oasis 20 of 20"
  expect not tab.is_visible("Crossing the dunes…")
}

test "a walk is still there when the player goes Back from a desert that hasn't opened yet" {
  set_time_limit(120s)
  tab = open_game("/?desert=2")
  walk(tab, "NNE")
  set_out_and_turn_back(tab, [])
  wait_to_settle()
  expect text_of(tab, ".canteen") == "9 sips left"
}

test "nothing that's pressed on the way to another desert touches the walk that was left" {
  set_time_limit(120s)
  name = each("11", "wild-3", "2027-01-09", line_drawing)
  tab = open_game("/?desert={name}")
  walk(tab, "NSN")
  left = (tab.name_of(css("#desert")), text_of(tab, ".canteen"))
  keys = commands.main_keys.filter(command => command.id is not :open(_)).map(it => copy it.keys)
  set_out_and_turn_back(tab, keys)
  wait_to_settle()
  expect (tab.name_of(css("#desert")), text_of(tab, ".canteen")) == left
}

fn set_out_and_turn_back(tab: BrowserTab, keys: [Text]) {
  choose_on_map(tab, "Today's desert")
  for key in keys { tab.press(key) }
  expect tab.is_visible("Crossing the dunes…")
  tab.back()
}

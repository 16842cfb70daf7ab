import test_tabs { wait }
import ./player { open_game, row_seen, text_of, walk }

with test_tabs

test "Enter goes on to the next desert, and Back returns" {
  tab = open_game()
  expect not tab.is_visible("Next desert")
  walk(tab, "EEEE")
  tab.press("enter")
  wait(300ms)
  expect text_of(tab, ".titles h2") == "Out of Line 2 of 20"
  expect tab.title() == "Out of Line · Corner the Mirage"
  expect row_seen(tab, 1) == ". . . . . . #" and row_seen(tab, 3) == "@ . . o . . ."
  walk(tab, "N")
  expect text_of(tab, ".canteen") == "11 sips left"
  tab.back()
  expect text_of(tab, ".titles h2") == "First Light 1 of 20"
  expect text_of(tab, ".canteen") == "9 sips left"
}

test "a link opens its desert, and a broken one says so" {
  tab = open_game("/?desert=11")
  expect text_of(tab, ".titles h2") == "Sweet Water 11 of 20"
  tab.visit("/?desert=21")
  expect tab.is_visible("That link doesn't lead to a desert.")
  expect text_of(tab, ".titles h2") == "First Light 1 of 20" and tab.address() == "/?desert=1"
}

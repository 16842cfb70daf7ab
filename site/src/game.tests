import test_tabs { css }
import ./player { open_game, press_arrows, text_of, walk }

with test_tabs

test "an arrival is scored against the shortest route, and the best is remembered" {
  tab = open_game()
  walk(tab, "EWEEEE")
  expect text_of(tab, ".verdict") == "You took 6 steps. It can be done in 4."
  expect tab.name_of(css(".panel .stars")) == "2 of 3 stars" and tab.count(css(".lit")) == 2
  tab.click("Restart")
  walk(tab, "EEEE")
  expect text_of(tab, ".verdict") == "You took 4 steps. There's no shorter way."
  expect tab.count(css(".lit")) == 3
  tab.reload()
  walk(tab, "EWEWEEEE")
  expect text_of(tab, ".verdict") == "You took 8 steps. It can be done in 4. Your best is 4."
  expect tab.count(css(".lit")) == 1
}

test "the whole journey can be played from the keyboard, for every star" {
  set_time_limit(5m)
  tab = open_game()

  // A small window is quicker to paint.
  tab.resize(360, 640)
  for level in levels[..levels.size - 1] {
    press_arrows(tab, level.desert.route)
    expect tab.is_visible("Water, at last")
    tab.press("enter")
  }

  press_arrows(tab, levels[levels.size - 1].desert.route)
  expect tab.is_visible("The journey's end")
  expect text_of(tab, ".tally") == "You have 60 of 60 stars, and the wilds go on for ever."
  tab.visit("/")
  expect text_of(tab, ".titles h2") == "The Last Oasis 20 of 20"
}

test "the README's example runs as it's shown" {
  tab = open_game("/?desert=2")
  expect text_of(tab, ".titles h2, .canteen") == "Out of Line 2 of 20 | 12 sips left"
  walk(tab, "NN")
  expect text_of(tab, ".report") == "You step north, and so does every mirage."
  walk(tab, "EEE")
  expect text_of(tab, ".report") == "You step east, but the oasis can't."
  walk(tab, "E")
  expect tab.is_visible("Water, at last") and tab.name_of(css(".panel .stars")) == "3 of 3 stars"
  expect text_of(tab, ".verdict") == "You took 6 steps. There's no shorter way."
}

import test_tabs { BrowserTab, css }
import ../player {
  choose_on_map, go_to_easel, line_drawing, load, open_game, reload, standing, starter_drawing,
  text_of, wait_for_search, walk,
}

with test_tabs

test "a walk resumes where it was left, with its steps behind and ahead" {
  tab = open_game("/?desert=11")
  walk(tab, "SWWWN")
  tab.click("Undo")
  tab.visit("/?desert=1")
  tab.reload()
  tab.click("Map")
  expect text_of(tab, ".stop[href='?desert=11'] .progress") == "4 steps in"
  tab.click(css(".name", text: "11. Sweet Water"))
  expect standing(tab) == "column 3, row 3 with 8"
  expect tab.name_of(css("#desert")).contains("Solid well")
  tab.click("Undo")
  expect standing(tab) == "column 4, row 3 with 4"
  expect tab.name_of(css("#desert")).contains("Mirage well")
  for _ in 0..2 { tab.click("Redo") }
  expect standing(tab) == "column 3, row 2 with 7"
}

test "every kind of desert resumes its walk after a reload" {
  set_time_limit(120s)
  name = each("1", "wild-3", "2027-01-09", line_drawing)
  tab = open_game("/?desert={name}")
  start = tab.name_of(css("#desert"))
  walk(tab, "NESW")
  (left, water) = (tab.name_of(css("#desert")), text_of(tab, ".gauges"))
  expect tab.is_enabled("Undo")
  reload(tab)
  expect tab.name_of(css("#desert")) == left and text_of(tab, ".gauges") == water
  for _ in 0..4 { tab.press("z") }
  expect tab.name_of(css("#desert")) == start and tab.is_disabled("Undo")
}

test "a dry walk resumes dry, and one that arrived resumes at its start" {
  tab = open_game()
  walk(tab, "NSNSNSNSN")
  tab.reload()
  expect tab.is_visible("The canteen is dry")
  tab.click("Restart")
  walk(tab, "EEEE")
  tab.reload()
  expect standing(tab) == "column 1, row 3 with 9"
  for _ in 0..4 { tab.press("y") }
  expect tab.is_visible("Water, at last")
}

test "two tabs in different deserts keep each other's walks" {
  (first, second) = (open_game("/?desert=1"), open_game("/?desert=2"))
  walk(first, "EE")
  walk(second, "NN")
  walk(first, "E")
  first.reload()
  second.reload()
  expect text_of(first, ".canteen") == "6 sips left"
  expect text_of(second, ".canteen") == "10 sips left"
}

test "in one desert the walk changed last is kept, and a key that does nothing isn't a change" {
  (first, second, idle) = (open_game(), open_game(), open_game())
  walk(first, "EE")
  walk(second, "S")
  expect standing(first) == "column 3, row 3 with 7"
  for key in ["z", "y", "r", "left"] { idle.press(key) }
  idle.reload()
  expect standing(idle) == "column 1, row 4 with 8"
  first.press("z")
  second.reload()
  expect standing(second) == "column 2, row 3 with 8" and second.is_enabled("Redo")
}

test "when the browser is full the player is told once, and the page still keeps the walk" {
  tab = open_game("/?desert=2")
  tab.set_storage_full(true)
  walk(tab, "NN")
  expect tab.count(css(".toast"), showing: "This walk couldn't be saved") == 1
  for name in ["1. First Light", "2. Out of Line"] { choose_on_map(tab, name) }
  expect standing(tab) == "column 1, row 2 with 10"
  tab.set_storage_full(false)
  walk(tab, "E")
  tab.reload()
  expect standing(tab) == "column 2, row 2 with 9"
}

// The ways to open a desert that leave its name in the address as it was.
table Way         | desert: Str {
  map_card        | "1"
  unfinished_list | starter_drawing
  play_it         | starter_drawing
  todays_desert   | "2027-03-01"
  back            | "1"
}

fn open_again(tab: BrowserTab, way: Way) {
  match way {
    :map_card => choose_on_map(tab, "1. First Light")
    :unfinished_list => {
      tab.click("Map")
      tab.click(css(".unfinished a"))
    }
    :play_it => {
      go_to_easel(tab)
      tab.click("Play it")
    }
    :todays_desert => choose_on_map(tab, "Today's desert")
    :back => tab.back()
  }
}

test "however the open desert is opened again, it shows what a reload would" {
  set_time_limit(120s)
  way = Way.all[each(0..5)]
  tab = open_game("/?desert={way.desert}#earlier")
  tab.visit("/?desert={way.desert}#later")
  walk(open_game("/?desert={way.desert}"), "NESW")
  expect text_of(tab, ".taken") == "0 steps taken"
  open_again(tab, way)
  wait_for_search()
  shown = text_of(tab, ".gauges")
  reload(tab)
  expect shown == text_of(tab, ".gauges") and tab.is_enabled("Undo")
}

test "a drawing that has just been crossed is played again from its start" {
  tab = open_game("/?desert={starter_drawing}")
  walk(tab, "SEEEE")
  open_again(tab, :play_it)
  expect text_of(tab, ".gauges") == "8 sips left 0 steps taken" and tab.is_enabled("Redo")
}

test "a walk that couldn't be saved gives way to a later one that could" {
  tab = open_game("/?desert=1")
  tab.set_storage_full(true)
  walk(tab, "E")
  tab.set_storage_full(false)
  walk(open_game("/?desert=1"), "NEE")
  tab.click("Map")
  expect text_of(tab, ".progress") == "3 steps in"
  tab.click(css(".stop[aria-current]"))
  expect text_of(tab, ".taken") == "3 steps taken"
}

test "a walk that couldn't be saved isn't tried again just because there's room" {
  tab = open_game("/?desert=2")
  tab.set_storage_full(true)
  walk(tab, "NN")
  tab.set_storage_full(false)
  choose_on_map(tab, "1. First Light")
  walk(tab, "E")
  load(tab, "/?desert=2")
  expect text_of(tab, ".taken") == "0 steps taken"
}

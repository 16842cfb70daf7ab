// What older versions of the page saved still opens.
import test_tabs { css }
import ../player {
  all_that_shows, corner_of, go_to_easel, line_drawing, load, open_game, reload, setting_of,
  standing, stars_on_map, text_of, text_on_map, walk,
}
import ./samples {
  drawing_key, in_the_future, in_the_past, kept_walk, logbook_key, older_area, stamp_key,
  todays_area, walk_key,
}

with test_tabs

const dropped = "The walk that was kept here was damaged, and has been dropped."

test "all that an older page saved is still there, and can be added to" {
  tab = open_game()
  tab.store(older_area, logbook_key, `{"fewest_steps":{"1":4},"routes":{"1":"EEEE"}}`)
  tab.store(older_area, walk_key("18"), kept_walk(`["east","east"]`))
  tab.store(older_area, stamp_key, in_the_past)
  tab.store(older_area, drawing_key, `"00000000000000t00o000000000r00000000000000-12"`)
  tab.reload()
  expect tab.is_visible("Watch my best")
  tab.visit("/?desert=18")
  expect text_of(tab, ".taken") == "2 steps taken"
  drawing = "The shortest route is 5 steps, and the canteen will hold 12."
  expect all_that_shows(tab)[1..] == ["3 of 60 stars | 2 steps in", drawing]
  tab.visit("/?desert=18")
  tab.press("z")
  tab.visit("/?desert=2")
  walk(tab, "NNEEEE")
  expect all_that_shows(tab)[1..] == ["6 of 60 stars | 1 step in", drawing]
}

test "a best that's made in a tab which still has the older page counts too" {
  tab = open_game()
  walk(tab, "NSEEEE")
  tab.store(older_area, logbook_key, `{"fewest_steps":{"1":4,"2":6}}`)
  expect all_that_shows(tab)[1] == "6 of 60 stars"
}

test "a logbook that was saved before is read, and an arrival adds only its own desert's name" {
  tab = open_game()
  tab.store(older_area, logbook_key, `{"fewest_steps":{"1":6,"wild-3":11}}`)
  tab.visit("/")
  expect tab.address() == "/?desert=2"
  walk(tab, "NNEEE")
  load(tab, "/?desert={line_drawing}")
  walk(tab, "EEEE")
  counts = `"fewest_steps":{"1":6,"wild-3":11,"` + line_drawing + `":4}`
  expect tab.stored(todays_area, logbook_key)
    == `{` + counts + `,"routes":{"` + line_drawing + `":"EEEE"}}`
}

test "a best from before steps were kept can be watched once it's been equaled" {
  set_time_limit(120s)
  tab = open_game("/?desert=2")
  tab.store(older_area, logbook_key, `{"fewest_steps":{"2":6}}`)
  tab.reload()
  for letters in ["", "SNNNEEEE"] {
    walk(tab, letters)
    expect not tab.is_visible("Watch my best")
    tab.click("Map")
    expect tab.count(css(".stop[aria-current] .lit")) == 3
    tab.press("escape")
  }

  tab.click("Restart")
  walk(tab, "NENEEE")
  tab.click("Watch my best")
  expect tab.is_visible("Step 0 of 6") and tab.address() == "/?desert=2&walk=NENEEE"
  tab.click("Back to my walk")
  expect standing(tab) == "column 1, row 4 with 12" and tab.is_enabled("Redo")
}

test "a drawing that was saved before it had a canteen is Automatic" {
  tab = open_game()
  tab.store(older_area, drawing_key, `"r0000000000000t00o000000000r00000000000000"`)
  tab.reload()
  go_to_easel(tab)
  expect corner_of(tab) == "Rock" and setting_of(tab) == "Automatic"
  expect text_of(tab, ".finding") == "The shortest route is 5 steps, and the canteen will hold 8."
}

// This is what the page wrote before drawings had numbers.
test "an old link keeps its water, best and kept walk, whatever is done under a number" {
  tab = open_game()
  logbook = `{"fewest_steps":{"` + line_drawing + `":6},"routes":{"` + line_drawing + `":"NSEEEE"}}`
  tab.store(older_area, logbook_key, logbook)
  kept = kept_walk(`["north","south"]`, changed_at: `"2027-03-01T09:00:00.506252Z"`)
  tab.store(older_area, walk_key(line_drawing), kept)
  load(tab, "/?desert={line_drawing}-7")
  walk(tab, "EEEE")
  expect tab.is_visible("Water, at last")
  load(tab, "/?desert={line_drawing}")
  expect standing(tab) == "column 1, row 3 with 5" and text_of(tab, ".taken") == "2 steps taken"
  tab.click("Watch my best")
  expect tab.address() == "/?desert={line_drawing}&walk=NSEEEE"
  expect tab.is_visible("Step 0 of 6") and text_of(tab, ".canteen") == "7 sips left"
}

test "an older walk and drawing don't come back once they've been started over" {
  tab = open_game()
  tab.store(older_area, walk_key("18"), kept_walk(`["east","east"]`))
  tab.store(older_area, drawing_key, `"p0000000000000t00o000000000r00000000000000-12"`)
  load(tab, "/?desert=18")
  tab.click("Restart")
  go_to_easel(tab)
  tab.click("Start over")
  reload(tab)
  expect text_of(tab, ".gauges") == "24 sips left 0 steps taken" and tab.is_enabled("Redo")
  expect text_on_map(tab, ".total, .progress") == "0 of 60 stars"
  go_to_easel(tab)
  expect corner_of(tab) == "Bare ground" and setting_of(tab) == "Automatic"
}

test "an older best takes the place of a longer one, but not of an equal one" {
  set_time_limit(120s)
  tab = open_game("/?desert=1")
  walk(tab, "NSEEEE")
  tab.click("Next desert")
  walk(tab, "NNEEEE")
  older_bests = `{"fewest_steps":{"1":4,"2":6},"routes":{"1":"EEEE","2":"ENNEEE"}}`
  tab.store(older_area, logbook_key, older_bests)
  for (stop, best) in [(1, "EEEE"), (2, "NNEEEE")] {
    load(tab, "/?desert={stop}")
    tab.click("Watch my best")
    expect tab.address() == "/?desert={stop}&walk={best}"
  }

  expect stars_on_map(tab) == "6 of 60 stars"
}

test "an older drawing stands in for a damaged one, but an older walk is dropped with it" {
  tab = open_game()
  tab.store(older_area, walk_key("18"), kept_walk(`["east","east"]`))
  tab.store(todays_area, walk_key("18"), "[nonsense")
  tab.store(older_area, drawing_key, `"p0000000000000t00o000000000r00000000000000"`)
  tab.store(todays_area, drawing_key, `"nonsense"`)
  load(tab, "/?desert=18")
  expect tab.is_visible(dropped)
  reload(tab)
  expect text_of(tab, ".taken") == "0 steps taken"
  go_to_easel(tab)
  expect corner_of(tab) == "Palm"
}

// The tests below hold whichever version made the save.

test "the game can be played when what was saved is damaged, and nothing more can be" {
  tab = open_game()
  tab.store(each(todays_area, older_area), logbook_key, "[nonsense")
  tab.set_storage_full(true)
  tab.visit("/")
  walk(tab, "EEEE")
  expect tab.is_visible("Water, at last") and tab.is_visible("Next desert")
}

test "a damaged walk is dropped with a notice, and costs no other walk and no best" {
  set_time_limit(120s)
  (steps, ahead) = each((`["up"]`, "[]"), (`["west"]`, "[]"), (`["east"]`, `["south","south"]`))
  tab = open_game()
  walk(tab, "EEEE")
  tab.click("Undo")
  tab.store(each(todays_area, older_area), walk_key("2"), kept_walk(steps, ahead: ahead))
  tab.visit("/?desert=2")
  expect tab.is_visible(dropped) and standing(tab) == "column 1, row 4 with 12"
  expect tab.is_disabled("Redo")
  tab.reload()
  expect not tab.is_visible(dropped)
  tab.visit("/?desert=1")
  expect standing(tab) == "column 4, row 3 with 6"
  expect stars_on_map(tab) == "3 of 60 stars"
}

test "a walk is listed as the latest even if the clock has been set back since the one before" {
  set_time_limit(120s)
  tab = open_game()
  area = each(todays_area, older_area)
  tab.store(area, stamp_key, in_the_future)
  tab.store(area, walk_key("2027-03-01"), kept_walk(`["north"]`, changed_at: in_the_future))
  tab.store(area, walk_key("wild-4"), "[nonsense")
  load(tab, "/?desert={line_drawing}")
  walk(tab, "EE")
  tab.click("Map")
  expect text_of(tab, ".unfinished a")
    == "Drawn by a player 2 steps in | Desert of 2027-03-01 1 step in"
  expect text_of(tab, ".beyond .progress") == "1 step in"
}

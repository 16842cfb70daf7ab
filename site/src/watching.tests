import test_tabs { BrowserTab, TabStorageArea, css, wait }
import ./player {
  choose_on_map, color_at, line_drawing, load, open_game, spot, standing, stars_on_map, text_of,
  text_on_map, wait_for_paint, wait_for_search, walk,
}

with test_tabs

const misfit = "That walk doesn't fit this desert."

// A walk that's playing takes a step on each beat.
const beat = 500ms

fn all_that_is_stored(tab: BrowserTab) -> List<(Text, Text?)> {
  TabStorageArea.all.flat_map(area => {
    tab.stored_keys(area).map(key => (copy key, tab.stored(area, key)))
  })
}

test "a link's walk is watched from its start, and changes nothing of the watcher's" {
  tab = open_game("/?desert=2")
  walk(tab, "N")
  stored = all_that_is_stored(tab)
  tab.visit("/?desert=2&walk=NNEEEE")
  tab.press("h")
  walk(tab, "NES")
  expect tab.is_visible("Watching a walk") and tab.is_visible("Step 0 of 6")
  expect standing(tab) == "column 1, row 4 with 12"
  expect not tab.is_visible("Hint") and not tab.is_visible("Step north")
  tab.click("Play")
  wait(beat * 5 + 300ms)
  expect tab.is_visible("Step 5 of 6")
  wait(beat * 2)
  expect tab.is_visible("Step 6 of 6") and standing(tab) == "column 5, row 2 with 6"
  expect tab.is_disabled("Play") and not tab.is_visible("Next desert")
  expect stars_on_map(tab) == "0 of 60 stars" and text_on_map(tab, ".progress") == "1 step in"
  tab.click("Copy a link")
  expect tab.copied() is some(link) and link.ends_with("/?desert=2")
  tab.click("Back to my walk")
  expect tab.address() == "/?desert=2" and all_that_is_stored(tab) == stored
  expect standing(tab) == "column 1, row 3 with 11" and tab.is_disabled("Redo")
}

test "Pause, Undo, Redo and Restart each stop a walk that's playing" {
  (button, step) = each(("Pause", 2), ("Undo", 1), ("Redo", 3), ("Restart", 0))
  tab = open_game("/?desert=2&walk=NNEEEE")
  tab.click("Play")
  wait(beat * 2 + 200ms)
  tab.click(button)
  wait(beat * 2)
  expect tab.is_visible("Step {step} of 6") and tab.is_enabled("Play")
  expect all_that_is_stored(tab).is_empty()
}

test "a walk that was playing doesn't go on with the watcher's own steps, or when it's gone Back to" {
  tab = open_game("/?desert=2")
  walk(tab, "EE")
  tab.click("Restart")
  tab.visit("/?desert=2&walk=NNEEEE")
  tab.click("Play")
  wait(beat + 200ms)
  tab.click("Back to my walk")
  wait(beat * 2)
  expect standing(tab) == "column 1, row 4 with 12" and tab.is_enabled("Redo")
  tab.back()
  wait(beat * 2)
  expect tab.is_visible("Step 0 of 6")
}

test "a watcher gets no hint or forecast in the desert, and can't walk by clicking" {
  tab = open_game("/?desert=1&walk=EEEE")
  tab.press("h")
  (across, down) = spot(tab, 6.0, 2.0)
  tab.point_at(css("#desert"), across, down)
  wait_for_search()
  wait_for_paint()
  expect color_at(tab, 1.15, 2.15).r < 255 and color_at(tab, 3.42, 2.0).b < 240
  tab.pointer_down()
  tab.pointer_up()
  expect tab.is_visible("Step 0 of 4")
}

test "a walk that doesn't fit says so, and the desert can be played" {
  letters = each("NNEEE", "NNEEEEE", "WNNEEEE", "nneeee", "")
  tab = open_game("/?desert=2&walk={letters}")
  expect tab.is_visible(misfit) and tab.address() == "/?desert=2"
  walk(tab, "N")
  expect standing(tab) == "column 1, row 3 with 11"
}

test "a walk can be watched in a desert that has to be searched for" {
  drawing = "/?desert={line_drawing}"
  tab = open_game("{drawing}&walk=EEEE")
  expect tab.is_visible("Step 0 of 4") and not tab.is_visible(misfit)
  load(tab, "{drawing}&walk=EEE")
  expect tab.count(css(".toast"), showing: misfit) == 1 and tab.is_visible("Hint")
}

test "the latest walk is the one that's copied and kept, and the first of the best is watched" {
  set_time_limit(120s)
  tab = open_game("/?desert=2")
  expect not tab.is_visible("Watch my best") and not tab.is_visible("Copy this walk")
  for letters in ["SNNNEEEE", "NNEEEE", "ENNEEE"] {
    tab.press("r")
    walk(tab, letters)
  }

  tab.click("Copy this walk")
  expect tab.copied() is some(link)
    and link.starts_with("http")
    and link.ends_with("/?desert=2&walk=ENNEEE")
  tab.reload()
  expect standing(tab) == "column 1, row 4 with 12"
  tab.click("Map")
  expect tab.count(css(".progress")) == 0
  tab.press("escape")
  tab.click("Redo")
  expect standing(tab) == "column 2, row 4 with 11"
  tab.click("Watch my best")
  expect tab.is_visible("Step 0 of 6") and tab.address() == "/?desert=2&walk=NNEEEE"
  tab.click("Redo")
  expect standing(tab) == "column 1, row 3 with 11" and not tab.is_visible("Watch my best")
  tab.click("Back to my walk")
  expect standing(tab) == "column 2, row 4 with 11"
}

test "a hint doesn't stay on show in a watched walk that has the very same steps" {
  tab = open_game()
  walk(tab, "EEEE")
  for key in ["r", "h"] { tab.press(key) }
  wait_for_search()
  wait_for_paint()
  expect color_at(tab, 1.15, 2.15).r == 255
  tab.click("Watch my best")
  wait_for_search()
  wait_for_paint()
  expect color_at(tab, 1.15, 2.15).r < 255
}

test "choosing a desert on the map ends a walk that's playing there, and resumes the kept one" {
  set_time_limit(120s)
  tab = open_game("/?desert=2")
  walk(tab, "NN")
  load(tab, "/?desert=2&walk=NNEEEE")
  tab.click("Play")
  choose_on_map(tab, "2. Out of Line")
  expect tab.address() == "/?desert=2"
  wait(beat * 4)
  expect text_of(tab, ".gauges") == "10 sips left 2 steps taken" and tab.is_disabled("Redo")
  walk(tab, "EEEE")
  choose_on_map(tab, "2. Out of Line")
  expect text_of(tab, ".gauges") == "12 sips left 0 steps taken" and tab.is_enabled("Redo")
}

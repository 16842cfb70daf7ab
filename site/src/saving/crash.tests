// What a crash may take, and how it comes back. test/crash.mjs kills a real browser.
import test_tabs { BrowserTab }
import ../player {
  all_that_shows, go_to_easel, open_game, standing, text_of, wait_for_outside_change, walk,
}
import ./samples {
  in_the_future, in_the_past, kept_walk, logbook_key, stamp_key, todays_area, walk_key,
}

with test_tabs

type Deed = step | undo | arrive | place_a_rock | fill_the_canteen

fn perform(tab: BrowserTab, deed: Deed) {
  match deed {
    :step => tab.press("down")
    :undo => tab.press("z")
    :arrive => for key in ["r", "right", "right", "right", "right"] { tab.press(key) }
    :place_a_rock | :fill_the_canteen => {
      go_to_easel(tab)
      if deed == :place_a_rock { tab.click("Column 5, row 3") } else { tab.type("Canteen", "12") }
      tab.press("escape")
    }
  }
}

// A crash can take anything from :local, and nothing from :unsent.
test "whatever a player does, none of it depends on storage that a crash can take" {
  set_time_limit(180s)
  tab = open_game("/?desert=1")
  tab.resize(360, 640)
  perform(tab, :step)
  for deed in [Deed.all[each(0..5)], each(Deed.undo, Deed.arrive)] { perform(tab, deed) }
  before = all_that_shows(tab)
  for key in tab.stored_keys(:local) { tab.store(:local, key, none, is_heard: false) }
  expect all_that_shows(tab) == before
}

// Puts back two bests and a walk of two steps in desert 18, as the browser does after a crash. The
// page hears of each key in turn, so the logbook may not have been heard of yet.
fn put_back(tab: BrowserTab, changed_at: Str) {
  tab.store(todays_area, logbook_key, `{"fewest_steps":{"1":4,"2":6}}`, is_heard: false)
  tab.store(todays_area, walk_key("18"), kept_walk(`["east","east"]`, changed_at: changed_at))
  tab.store(todays_area, stamp_key, changed_at)
  wait_for_outside_change()
}

test "a walk that's put back shows with no reload, even if the clock has been set back since" {
  tab = open_game("/?desert=18")
  put_back(tab, each(in_the_past, in_the_future))
  expect text_of(tab, ".gauges") == "22 sips left 2 steps taken"
}

test "a step that's taken before a walk is put back doesn't cost that walk" {
  tab = open_game("/?desert=18")
  walk(tab, "S")
  put_back(tab, in_the_past)
  walk(tab, "E")
  tab.reload()
  expect text_of(tab, ".gauges") == "21 sips left 3 steps taken"
}

test "bests that are put back move the bookmark, but not a player who chose their desert" {
  (opened, shown) = each(("/", "/?desert=3"), ("/?desert=1", "/?desert=1"))
  tab = open_game(opened)
  put_back(tab, in_the_past)
  expect tab.address() == shown
}

test "another tab's steps and bests aren't taken for what's put back" {
  (idle, busy) = (open_game(), open_game())
  walk(busy, "EEEE")
  busy.press("z")
  wait_for_outside_change()
  expect idle.address() == "/?desert=1" and standing(idle) == "column 1, row 3 with 9"
}

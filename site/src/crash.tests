// What a crash may take, and how it comes back. test/crash.mjs kills a real browser.
import test_tabs { BrowserTab }
import ./player {
  go_to_easel, open_game, reload, standing, text_of, text_on_map, wait_for_outside_change, walk,
}

with test_tabs

// The page's walk, the map's stars and marks, and the easel's drawing.
fn all_that_shows(tab: BrowserTab) -> List<Text> {
  reload(tab)
  var seen: List<Text> = [tab.screen(), text_on_map(tab, ".total, .progress")]
  go_to_easel(tab)
  seen.push(text_of(tab, ".finding"))
  seen
}

type Deed = step | undo | arrive | place_a_rock | fill_the_canteen

fn perform(tab: BrowserTab, deed: Deed) {
  match deed {
    :step => tab.press("down")
    :undo => tab.press("z")
    :arrive => for key in ["r", "right", "right", "right", "right"] { tab.press(key) }
    :place_a_rock | :fill_the_canteen => {
      go_to_easel(tab)
      if deed == :place_a_rock { tab.click("Column 5, row 3") } else { tab.type("Canteen", "12") }
      tab.press("escape")
    }
  }
}

// A crash can take anything from :local, and nothing from :unsent.
test "whatever a player does, none of it depends on storage that a crash can take" {
  set_time_limit(180s)
  tab = open_game("/?desert=1")
  tab.resize(360, 640)
  perform(tab, :step)
  for deed in [Deed.all[each(0..5)], each(Deed.undo, Deed.arrive)] { perform(tab, deed) }
  before = all_that_shows(tab)
  for key in tab.stored_keys(:local) { tab.store(:local, key, none, is_heard: false) }
  expect all_that_shows(tab) == before
}

// Puts back two bests and a walk of two steps in desert 18, as the browser does after a crash. The
// page hears of each key in turn, so the logbook may not have been heard of yet.
fn put_back(tab: BrowserTab, changed_at: Str) {
  walk = `{"steps":["east","east"],"ahead":[],"changed_at":"` + changed_at + `"}`
  tab.store(:unsent, "corner-the-mirage.logbook", `{"fewest_steps":{"1":4,"2":6}}`, is_heard: false)
  tab.store(:unsent, "corner-the-mirage.walk/18", walk)
  tab.store(:unsent, "corner-the-mirage.latest-change", "\"{changed_at}\"")
  wait_for_outside_change()
}

test "a walk that's put back shows with no reload, even if the clock has been set back since" {
  tab = open_game("/?desert=18")
  put_back(tab, each("2027-02-28T00:00:00.000Z", "2030-01-01T00:00:00.000Z"))
  expect text_of(tab, ".gauges") == "22 sips left 2 steps taken"
}

test "a step that's taken before a walk is put back doesn't cost that walk" {
  tab = open_game("/?desert=18")
  walk(tab, "S")
  put_back(tab, "2027-02-28T00:00:00.000Z")
  walk(tab, "E")
  tab.reload()
  expect text_of(tab, ".gauges") == "21 sips left 3 steps taken"
}

test "bests that are put back move the bookmark, but not a player who chose their desert" {
  (opened, shown) = each(("/", "/?desert=3"), ("/?desert=1", "/?desert=1"))
  tab = open_game(opened)
  put_back(tab, "2027-02-28T00:00:00.000Z")
  expect tab.address() == shown
}

test "another tab's steps and bests aren't taken for what's put back" {
  (idle, busy) = (open_game(), open_game())
  walk(busy, "EEEE")
  busy.press("z")
  wait_for_outside_change()
  expect idle.address() == "/?desert=1" and standing(idle) == "column 1, row 3 with 9"
}

// This is what the page wrote while it saved in :local.
const older_saves = [
  ("logbook", `{"fewest_steps":{"1":4},"routes":{"1":"EEEE"}}`),
  ("walk/18", `{"steps":["east","east"],"ahead":[],"changed_at":"2027-01-09T08:00:00.000Z"}`),
  ("latest-change", `"2027-01-09T08:00:00.000Z"`),
  ("sketch", `"00000000000000t00o000000000r00000000000000-12"`),
]

test "all that an older page saved is still there, and can be added to" {
  tab = open_game()
  for (name, text) in older_saves { tab.store(:local, "corner-the-mirage.{name}", text) }
  tab.reload()
  expect tab.is_visible("Watch my best")
  tab.visit("/?desert=18")
  expect text_of(tab, ".taken") == "2 steps taken"
  drawing = "The shortest route is 5 steps, and the canteen will hold 12."
  expect all_that_shows(tab)[1..] == ["3 of 60 stars | 2 steps in", drawing]
  tab.visit("/?desert=18")
  tab.press("z")
  tab.visit("/?desert=2")
  walk(tab, "NNEEEE")
  expect all_that_shows(tab)[1..] == ["6 of 60 stars | 1 step in", drawing]
}

test "a best that's made in a tab which still has the older page counts too" {
  tab = open_game()
  walk(tab, "NSEEEE")
  tab.store(:local, "corner-the-mirage.logbook", `{"fewest_steps":{"1":4,"2":6}}`)
  expect all_that_shows(tab)[1] == "6 of 60 stars"
}

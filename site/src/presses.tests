// Presses that mustn't take a step, and those like them that must.
import test_tabs { BrowserTab, css, open_blank_tab, wait }
import ./player { open_game, spot, text_of, walk }

with test_tabs

const untouched = "12 sips left 0 steps taken"

fn desert() -> Text { css("#desert") }

// Desert 2, at its start, with its six steps ahead.
fn open_on_a_phone() -> BrowserTab {
  tab = open_blank_tab()
  tab.add_touch_screen()
  tab.resize(390, 800)
  tab.visit("/?desert=2")
  tab.set_frame_rate(10)
  walk(tab, "NNEEEE")
  tab.click("Restart")
  wait(1s)
  tab
}

fn arrives_by_redo(tab: BrowserTab) -> Bool {
  for _ in 0..6 { tab.press("y") }
  tab.is_visible("Water, at last")
}

test "a pinch or a drag with two fingers takes no step, and a swipe with one still does" {
  set_time_limit(120s)
  tab = open_on_a_phone()
  tab.finger_down(desert(), 150.0, 200.0)
  tab.finger_down(desert(), 200.0, 200.0, finger: 2)
  tab.finger_move(desert(), 330.0, 200.0, finger: 2)
  for finger in [2, 1] { tab.finger_up(finger: finger) }
  for finger in [1, 2] {
    tab.finger_down(desert(), 100.0 * F64(finger), 100.0, finger: finger)
  }

  for finger in [1, 2] {
    tab.finger_move(desert(), 100.0 * F64(finger), 250.0, finger: finger)
  }

  for finger in [1, 2] { tab.finger_up(finger: finger) }
  expect text_of(tab, ".gauges") == untouched and arrives_by_redo(tab)
  tab.click("Restart")
  tab.finger_down(desert(), 200.0, 250.0)
  tab.finger_move(desert(), 200.0, 100.0)
  tab.finger_up()
  expect text_of(tab, ".gauges") == "11 sips left 1 step taken"
}

test "a double click on a card or on Play it takes no step, and quick clicks on the desert do" {
  set_time_limit(120s)
  tab = open_game("/?desert=2")
  tab.resize(1100, 800)
  walk(tab, "NNEEEE")
  tab.visit("/?desert=1")
  tab.click("Map")
  tab.double_click(css(".stop[href='?desert=2']"))
  expect text_of(tab, ".gauges") == untouched and arrives_by_redo(tab)
  tab.click("Map")
  tab.click(css("strong", text: "Draw your own"))
  wait(1s)
  tab.double_click("Play it")
  wait(1s)
  expect text_of(tab, ".gauges") == "8 sips left 0 steps taken"
  (across, down) = spot(tab, 6.0, 1.5)
  tab.point_at(desert(), across, down)
  tab.double_click(desert())
  expect text_of(tab, ".gauges") == "6 sips left 2 steps taken"
}

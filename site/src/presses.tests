// Presses that mustn't take a step, and those like them that must.
import test_tabs { BrowserTab, css, open_blank_tab, wait }
import ./player { go_to_easel, open_game, press_arrows, spot, text_of, wait_to_settle, walk }
import ./rules/samples { route_of }

with test_tabs

const untouched = "12 sips left 0 steps taken"

fn desert() -> Text { css("#desert") }

// Desert 2, at its start, with its six steps ahead.
fn open_on_a_phone() -> BrowserTab {
  tab = open_blank_tab()
  tab.add_touch_screen()
  tab.resize(390, 800)
  tab.visit("/?desert=2")
  tab.set_frame_rate(10)
  walk(tab, "NNEEEE")
  tab.click("Restart")
  wait_to_settle()
  tab
}

fn arrives_by_redo(tab: BrowserTab) -> Bool {
  for _ in 0..6 { tab.press("y") }
  tab.is_visible("Water, at last")
}

test "a pinch or a drag with two fingers takes no step, and a swipe with one still does" {
  set_time_limit(120s)
  tab = open_on_a_phone()
  tab.finger_down(desert(), 150.0, 200.0)
  tab.finger_down(desert(), 200.0, 200.0, finger: 2)
  tab.finger_move(desert(), 330.0, 200.0, finger: 2)
  for finger in [2, 1] { tab.finger_up(finger: finger) }
  for finger in [1, 2] {
    tab.finger_down(desert(), 100.0 * F64(finger), 100.0, finger: finger)
  }

  for finger in [1, 2] {
    tab.finger_move(desert(), 100.0 * F64(finger), 250.0, finger: finger)
  }

  for finger in [1, 2] { tab.finger_up(finger: finger) }
  expect text_of(tab, ".gauges") == untouched and arrives_by_redo(tab)
  tab.click("Restart")
  tab.finger_down(desert(), 200.0, 250.0)
  tab.finger_move(desert(), 200.0, 100.0)
  tab.finger_up()
  expect text_of(tab, ".gauges") == "11 sips left 1 step taken"
}

test "a double click on a card or on Play it takes no step, and quick clicks on the desert do" {
  set_time_limit(120s)
  tab = open_game("/?desert=2")
  tab.resize(1100, 800)
  walk(tab, "NNEEEE")
  tab.visit("/?desert=1")
  tab.click("Map")
  tab.double_click(css(".stop[href='?desert=2']"))
  expect text_of(tab, ".gauges") == untouched and arrives_by_redo(tab)
  go_to_easel(tab)
  wait_to_settle()
  tab.double_click("Play it")
  wait_to_settle()
  expect text_of(tab, ".gauges") == "8 sips left 0 steps taken"
  (across, down) = spot(tab, 6.0, 1.5)
  tab.point_at(desert(), across, down)
  tab.double_click(desert())
  expect text_of(tab, ".gauges") == "6 sips left 2 steps taken"
}

fn middle_of(tab: BrowserTab, target: Str) -> (F64, F64) {
  box = tab.bounding_box(target)
  (box.x + box.width / 2.0, box.y + box.height / 2.0)
}

fn whole_page() -> Text { css("html") }

test "wherever a second finger lands, and whichever moves or lifts first, there's no step" {
  set_time_limit(240s)
  tab = open_on_a_phone()
  tab.set_frame_rate(1)
  elsewhere = middle_of(tab, each(desert(), css(".canteen"), "Step east"))
  spots = [(300.0, 300.0), elsewhere]
  for first_down in [0, 1] {
    for first_up in [0, 1] {
      for is_swiped in [false, true] {
        for i in [first_down, 1 - first_down] {
          tab.finger_down(whole_page(), spots[i].0, spots[i].1, finger: i + 1)
        }

        tab.finger_up(finger: first_up + 1)
        last = 1 - first_up
        if is_swiped {
          tab.finger_move(whole_page(), spots[last].0, spots[last].1 - 60.0, finger: last + 1)
        }

        tab.finger_up(finger: last + 1)
        expect text_of(tab, ".gauges") == untouched
      }
    }
  }

  tab.finger_down(whole_page(), spots[0].0, spots[0].1)
  tab.finger_up()
  expect text_of(tab, ".taken") == "1 step taken"
}

type Hand = mouse | finger

// Presses whatever is on top at this point of the window.
fn press_at(tab: BrowserTab, hand: Hand, x: F64, y: F64) {
  top = if tab.count(css("dialog")) > 0 { css("dialog") } else { whole_page() }
  box = tab.bounding_box(top)
  if hand == :finger {
    tab.finger_down(top, x - box.x, y - box.y)
    tab.finger_up()
  } else {
    tab.point_at(top, x - box.x, y - box.y)
    tab.pointer_down()
    tab.pointer_up()
  }
}

// The second press strays a little, as a person's does.
fn press_twice(tab: BrowserTab, hand: Hand, spot_pressed: (F64, F64)) {
  for stray in [0.0, 3.0] {
    press_at(tab, hand, spot_pressed.0 + stray, spot_pressed.1)
    wait(200ms)  // This is well within the half second of a double press.
  }
}

test "whatever a double press uncovers as it closes a dialog or opens a desert, there's no step" {
  set_time_limit(240s)
  hand = each(Hand.mouse, Hand.finger)
  tab = open_game("/?desert=2")
  tab.resize(1100, 800)
  tab.set_frame_rate(1)
  walk(tab, "NNEEEE")
  tab.press("r")
  for outside in [(60.0, 400.0), middle_of(tab, "Step east"), middle_of(tab, "Step north")] {
    tab.press("?")
    wait_to_settle()
    press_twice(tab, hand, outside)
    expect tab.count(css("dialog")) == 0 and text_of(tab, ".gauges") == untouched
  }

  for control in [css(".stop[href='?desert=2']"), css(".stop[href='?desert=4']")] {
    tab.press("m")
    wait_to_settle()
    press_twice(tab, hand, middle_of(tab, control))
    expect tab.count(css("dialog")) == 0 and text_of(tab, ".taken") == "0 steps taken"
  }

  walk(tab, "EENNEES")
  onward = tab.bounding_box("Next desert")
  press_twice(tab, hand, (onward.x + onward.width - 20.0, onward.y + onward.height / 2.0))
  expect tab.address() == "/?desert=5" and text_of(tab, ".taken") == "0 steps taken"
}

type Sequel = click_elsewhere | click_later | swipe

test "a press that isn't the rest of a double one counts, however soon after a dialog has closed" {
  tab = open_game("/?desert=2")
  tab.press("?")
  press_at(tab, :finger, 1200.0, 400.0)
  match Sequel.all[each(0..3)] {
    :click_elsewhere => press_at(tab, :finger, 900.0, 400.0)
    :click_later => {
      wait(700ms)  // This is too long for a double press.
      press_at(tab, :finger, 1200.0, 400.0)
    }
    :swipe => {
      tab.finger_down(whole_page(), 1200.0, 400.0)
      tab.finger_move(whole_page(), 1200.0, 300.0)
      tab.finger_up()
    }
  }

  expect text_of(tab, ".taken") == "1 step taken"
}

test "quick presses on the pad all count, and so does a key just after a double click" {
  tab = open_game("/?desert=18")
  press_twice(tab, each(Hand.mouse, Hand.finger), middle_of(tab, "Step east"))
  expect text_of(tab, ".taken") == "2 steps taken"
  tab.press("?")
  press_twice(tab, :mouse, (60.0, 400.0))
  tab.press_in("Step east", "enter")
  expect text_of(tab, ".taken") == "3 steps taken"
}

test "Next desert counts each time, however quickly the desert between is crossed" {
  tab = open_game("/?desert=1")
  for letters in ["EEEE", "NNEEEE"] {
    press_arrows(tab, route_of(letters))
    tab.click("Next desert")
  }

  expect tab.address() == "/?desert=3"
}

test "both halves of a double click on Undo or Redo count" {
  tab = open_game("/?desert=18")
  walk(tab, "EEEE")
  tab.double_click("Undo")
  expect text_of(tab, ".gauges") == "22 sips left 2 steps taken"
  tab.double_click("Redo")
  expect text_of(tab, ".gauges") == "20 sips left 4 steps taken"
  tab.press("ctrl+z")
  expect text_of(tab, ".gauges") == "21 sips left 3 steps taken"
}

// A finger's mousedown comes just after it's lifted, so that pause says nothing about the tap.
test "a later tap counts on a button that a dialog had covered" {
  tab = open_game("/?desert=18")
  (x, y) = middle_of(tab, "Step east")
  tab.press("?")
  press_at(tab, :finger, x, y)
  wait_to_settle()
  press_at(tab, :finger, x, y)
  expect text_of(tab, ".taken") == "1 step taken"
}

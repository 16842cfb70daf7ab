import json
import test_tabs { BrowserTab, css, wait }
import ../player {
  choose_on_map, open_game, press_arrows, stars_on_map, text_of, wait_for_outside_change,
  wait_to_settle, walk,
}
import ../rules/journey { levels }
import ../rules/logbook { Logbook }
import ./samples { logbook_key, todays_area }

with test_tabs

const warning = "Your changes couldn't be saved on this device."

fn wait_for_notice() { wait(100ms) }

// It's the only notice that has a button, and so a key to reach it.
fn dismiss_warning(tab: BrowserTab) { tab.click(css("[data-kind]:has(kbd) [aria-label=Dismiss]")) }

test "two tabs add to one logbook, and the game reopens at the first desert that's left" {
  (first, second) = (open_game("/?desert=1"), open_game("/?desert=2"))
  walk(first, "EEE")
  walk(second, "NNEEEE")
  walk(first, "E")
  second.visit("/")
  expect text_of(second, ".titles h2") == "Two Stones 3 of 20"
}

test "arriving by Redo counts" {
  tab = open_game()
  walk(tab, "EEEE")
  tab.click("Undo")
  tab.store(todays_area, logbook_key, none, is_heard: false)
  tab.reload()
  tab.press("y")
  expect stars_on_map(tab) == "3 of 60 stars"
}

test "a best survives another tab's save that crossed with its own" {
  tab = open_game()
  walk(tab, "EEEE")
  tab.store(todays_area, logbook_key, `{"fewest_steps":{"2":6}}`)
  wait_for_outside_change()
  tab.reload()
  expect stars_on_map(tab) == "6 of 60 stars"
}

test "once there's room, a tab saves the bests that it couldn't, and keeps another tab's" {
  set_time_limit(120s)
  tab = open_game("/?desert=1")
  walk(tab, "NSEEEE")
  tab.set_storage_full(true)
  tab.click("Next desert")
  walk(tab, "NNEEEE")
  expect tab.is_visible(warning)
  wait(10s)  // Any notice that goes by itself has gone.
  dismiss_warning(tab)
  tab.click("Next desert")
  tab.set_storage_full(false)
  other = open_game("/?desert=4")
  walk(other, "EENNEES")
  other.close()
  walk(tab, "NNNSWWWW")
  choose_on_map(tab, "1. First Light")
  walk(tab, "EEEE")
  expect stars_on_map(tab) == "12 of 60 stars" and not tab.is_visible(warning)
  tab.reload()
  expect stars_on_map(tab) == "12 of 60 stars"
}

// A tab that's crossing the journey, and the deserts that it has crossed.
data Player { tab: BrowserTab, next: Int, crossed: List<Int> = [] }

fn is_saved(tab: BrowserTab, stop: Int) -> Bool {
  text = tab.stored(todays_area, logbook_key) else return false
  json.decode<Logbook>(text).stars_at(stop) == 3
}

type Turn = first_arrives | second_arrives | room_changes

test "however two tabs and a full browser take turns, each arrival saves all its bests or says so" {
  set_time_limit(240s)
  var players = [1, 6].map(next => Player { tab: open_game("/?desert={next}"), next })
  for player in players { player.tab.set_frame_rate(1) }
  var is_full = false, safe = List<Int>()
  turns: List<Turn> = [:room_changes, :first_arrives, Turn.all[each(0..3)], Turn.all[each(0..3)]]
  for turn in turns + [:second_arrives, :first_arrives] {
    if turn == :room_changes {
      is_full = not is_full
      for player in players { player.tab.set_storage_full(is_full) }
      continue
    }

    edit player = players[Int(turn)]
    expect player.tab.address() == "/?desert={player.next}"
    press_arrows(player.tab, levels[player.next - 1].desert.route)
    player.crossed.push(player.next)
    player.next += 1
    wait_for_notice()
    expect player.tab.is_visible(warning) == is_full
    if is_full { dismiss_warning(player.tab) } else { safe.extend(player.crossed) }

    for stop in safe { expect is_saved(player.tab, stop) }
    player.tab.click("Next desert")
  }
}

test "there's one warning, which stays until the bests have been saved" {
  set_time_limit(120s)
  tab = open_game("/?desert=1")
  tab.set_storage_full(true)
  walk(tab, "EEEE")
  tab.click("Next desert")
  walk(tab, "NNEEEE")
  tab.click("Try again")
  wait(6s)  // A plain notice would have gone by now.
  expect tab.count(css(".toast"), showing: warning) == 1 and stars_on_map(tab) == "6 of 60 stars"
  tab.set_storage_full(false)
  if each(true, false) {
    tab.click("Try again")
  } else {
    for letter in ["z", "y"] { tab.press(letter) }
  }

  wait_to_settle()
  expect not tab.is_visible(warning)
  tab.reload()
  expect stars_on_map(tab) == "6 of 60 stars"
}

test "an unreadable logbook is set aside whole" {
  damaged = `{"fewest_steps":{"1":4,"2":"x"}}`
  tab = open_game()
  tab.store(todays_area, logbook_key, damaged)
  tab.visit("/?desert=2")
  walk(tab, "NNEEEE")
  expect stars_on_map(tab) == "3 of 60 stars"
    and tab.stored(todays_area, "{logbook_key}.unread") == damaged
}

test "a best that was saved before is saved again, if room was made by clearing the storage" {
  tab = open_game("/?desert=1")
  walk(tab, "EEEE")
  tab.visit("/?desert=2")
  tab.set_storage_full(true)
  walk(tab, "NNEEEE")
  tab.store(todays_area, logbook_key, none)
  tab.set_storage_full(false)
  tab.click("Next desert")
  walk(tab, "NNNSWWWW")
  tab.reload()
  expect stars_on_map(tab) == "9 of 60 stars"
}

import test_tabs { BrowserTab, css, open_blank_tab }
import time
import ./player { choose_on_map, load, open_game, stars_on_map, text_of, wait_for_search, walk }
import ./rules/pins { pins }
import ./rules/samples { scene_of }
import ./rules/words

with test_tabs

fn step_as_hinted(tab: BrowserTab) {
  tab.press("h")
  wait_for_search()
  (_, some(rest)) = text_of(tab, ".report").cut(' ') else panic("there's no hint")
  tab.click("Step {rest.cut('.').0}")
}

test "today's desert can be crossed by following its hints, and the map remembers that" {
  set_time_limit(120s)
  tab = open_game()
  choose_on_map(tab, "Today's desert")
  wait_for_search()
  expect tab.address() == "/?desert={time.date(Clock.now())}"
  var step_count = 0
  while not tab.is_visible("Water, at last") {
    step_as_hinted(tab)
    step_count += 1
  }

  expect text_of(tab, ".verdict") == "You took {step_count} steps. There's no shorter way."
  expect stars_on_map(tab) == "0 of 60 stars"
  tab.click("Map")
  expect tab.is_visible("Crossed in {step_count} steps")
}

test "an uncharted desert's link gives a friend the same desert" {
  set_time_limit(120s)
  tab = open_game()
  choose_on_map(tab, "Uncharted desert")
  wait_for_search()
  expect text_of(tab, ".titles small").starts_with("Uncharted no. ")
  expect open_game(tab.address()).name_of(css("#desert")) == tab.name_of(css("#desert"))
}

// The rules' own tests run as native code, and a player's search runs as JavaScript.
test "in a browser too, a link leads to the desert that it always has" {
  set_time_limit(120s)
  pin = pins[each(0..pins.size)]
  tab = open_game("/?desert={pin.name}")
  expect tab.title() == "{pin.title} · Corner the Mirage"
  expect text_of(tab, ".canteen") == "{pin.water} sips left"
  expect sentences(tab.name_of(css("#desert"))) == sentences(words.survey(scene_of(pin.picture)))
}

fn sentences(survey: Str) -> List<Text> { survey.split('.').list().map(it => "{it}").sorted() }

test "today's desert goes by the date where the player is" {
  set_time_limit(120s)

  // A test's clock starts just after 09:00 UTC on 1 March.
  (zone, date) = each(("Pacific/Honolulu", "2027-02-28"), ("Asia/Tokyo", "2027-03-01"))
  tab = open_blank_tab()
  tab.set_time_zone(zone)
  tab.visit("/")
  choose_on_map(tab, "Today's desert")
  expect tab.address() == "/?desert={date}"
}

test "a key that's pressed while a desert is being found doesn't walk in the one before" {
  set_time_limit(120s)
  tab = open_game()
  walk(tab, "EEE")
  choose_on_map(tab, "Today's desert")
  expect tab.is_visible("Crossing the dunes…")
  walk(tab, "E")
  expect stars_on_map(tab) == "0 of 60 stars" and tab.is_disabled("Undo")
}

fn take_one_step(tab: BrowserTab) {
  for key in ["up", "right", "down", "left"] {
    if tab.is_disabled("Undo") { tab.press(key) }
  }
}

fn listed(seeds: [Int]) -> List<Text> { seeds.map(seed => "Uncharted no. {seed} 1 step in") }

test "the map lists the five unfinished walks off the journey that were changed last" {
  set_time_limit(5m)
  tab = open_game()
  for name in ["wild-1", "wild-2", "wild-3", "wild-4", "wild-5", "wild-6", "3"] {
    load(tab, "/?desert={name}")
    take_one_step(tab)
  }

  tab.click("Map")
  expect tab.texts(css(".unfinished a")) == listed([6, 5, 4, 3, 2])
  load(tab, "/?desert=wild-1")
  expect text_of(tab, ".taken") == "1 step taken"
  tab.click("Map")
  tab.click(css(".unfinished a:first-child"))
  wait_for_search()
  expect tab.address() == "/?desert=wild-6"
  tab.click("Restart")
  tab.click("Map")
  expect tab.texts(css(".unfinished a")) == listed([5, 4, 3, 2, 1])
}

test "a day's desert leads on into the wilds, and earns none of the journey's stars" {
  set_time_limit(120s)
  tab = open_game("/?desert=2027-01-09")
  walk(tab, "EEEESSWWSEE")
  expect text_of(tab, ".canteen") == "3 sips left"
  expect text_of(tab, ".verdict") == "You took 11 steps. There's no shorter way."
  tab.click("Next desert")
  wait_for_search()
  expect text_of(tab, ".titles small") == "Uncharted no. 270130"
  expect stars_on_map(tab) == "0 of 60 stars"
}

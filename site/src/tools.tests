import test_tabs { css }
import ./player { choose_on_map, open_game, text_of, wait_for_paint, walk }

with test_tabs

test "the rules open over a walk, and the keys work again once they're closed" {
  tab = open_game()
  walk(tab, "E")
  tab.press("?")
  expect tab.is_visible("Mirages keep their distance") and tab.count(css(".miniature")) == 6
  expect tab.has_text(css("dialog"), "a well gives back 5 the first time")
  tab.press("r")
  tab.press("escape")
  walk(tab, "E")
  expect text_of(tab, ".canteen") == "7 sips left"
}

test "the rules explain redoing, watching and sending, and list the key for Redo" {
  tab = open_game()
  tab.press("?")
  for words in ["Redo retakes", "resumes where you left it", "Copy this walk", "Watch my best"] {
    expect tab.has_text(css("dialog"), words)
  }

  expect tab.has_text(css(".keys"), "Redo")
}

test "the link that's copied names the open desert" {
  tab = open_game("/?desert=12")
  tab.click("Copy a link")
  expect tab.copied() is some(link) and link.starts_with("http") and link.ends_with("/?desert=12")
  expect tab.is_visible("A link to this desert has been copied.")
}

test "on the way to another desert, the link that's copied names that one" {
  set_time_limit(120s)
  tab = open_game()
  choose_on_map(tab, "Today's desert")
  expect tab.is_visible("Crossing the dunes…")
  tab.click("Copy a link")
  expect tab.copied() is some(link) and link.ends_with("/?desert=2027-03-01")
}

test "turning the sound off is remembered" {
  tab = open_game()
  expect tab.attribute("Sound", "aria-pressed") == "true"
  tab.click("Sound")
  tab.reload()
  expect tab.attribute("Sound", "aria-pressed") == "false"
}

test "the first lesson's pictures show the oasis before and after it retreats" {
  tab = open_game()
  tab.click("How to play")
  wait_for_paint()
  for (child, has_oasis) in [("first", true), ("last", false)] {
    canvas = css("section:first-of-type .miniature:{child}-child canvas")
    box = tab.bounding_box(canvas)
    color = tab.color_at(canvas, box.width * 0.57, box.height * 0.58)
    expect (color.b > color.r) == has_oasis
  }
}

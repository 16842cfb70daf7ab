import test_tabs { BrowserTab, css, wait }
import ./player {
  corner_of, go_to_easel, open_game, reload, setting_of, starter_drawing, text_of, wait_for_paint,
  wait_for_search, walk,
}
import ./saving/samples { drawing_key, todays_area }

with test_tabs

fn open_easel() -> BrowserTab {
  tab = open_game()
  go_to_easel(tab)
  tab
}

fn put(tab: BrowserTab, piece: Str, cell: Str) {
  tab.click(piece)
  tab.click(cell)
  wait_for_search()
}

test "a desert can be drawn, played, and drawn on again" {
  tab = open_easel()
  expect text_of(tab, ".finding") == "The shortest route is 5 steps, and the canteen will hold 8."
  put(tab, "Rock", "Column 5, row 3")
  expect text_of(tab, ".finding") == "The shortest route is 2 steps, and the canteen will hold 5."
  tab.click("Play it")
  wait_for_search()
  walk(tab, "EE")
  expect tab.is_visible("Water, at last") and text_of(tab, ".canteen") == "3 sips left"
  reload(tab)
  walk(tab, "EE")
  tab.click("Draw your own")
  expect tab.attribute("Column 5, row 3", "aria-description") == "Rock"
  tab.click("Start over")
  expect tab.attribute("Column 5, row 3", "aria-description") == "Bare ground"
  tab.click("Bring it back")
  expect tab.attribute("Column 5, row 3", "aria-description") == "Rock"
}

test "bringing a wiped drawing back doesn't lose the one that has been drawn since" {
  tab = open_easel()
  put(tab, "Rock", "Column 1, row 1")
  tab.click("Start over")
  put(tab, "Palm", "Column 7, row 6")
  tab.click("Bring it back")
  expect tab.attribute("Column 1, row 1", "aria-description") == "Rock"
  tab.click("Bring it back")
  expect tab.attribute("Column 7, row 6", "aria-description") == "Palm"
}

type Move = draw | wipe | bring_back_oldest | bring_back_newest

// The newest notice comes first in the page.
fn newest_offer() -> Text { css("[data-kind]:first-child button", text: "Bring it back") }
fn oldest_offer() -> Text { css("[data-kind]:last-child button", text: "Bring it back") }

fn saved_drawing(tab: BrowserTab) -> Text {
  tab.stored(todays_area, drawing_key) else panic("nothing has been drawn")
}

test "however drawings are wiped and brought back, each can still be had" {
  set_time_limit(120s)
  tab = open_easel()
  moves: List<Move> = [:draw, :wipe, :draw, Move.all[each(0..4)], Move.all[each(0..4)]]
  var drawings = List<Text>()
  for i, move in moves {
    has_offers = tab.count("Bring it back") > 0
    match move {
      :draw => {
        if i > 0 { drawings.retain(drawing => drawing != saved_drawing(tab)) }
        tab.click("Column {i + 1}, row 1")
        drawings.push(saved_drawing(tab))
      }
      :wipe => if tab.is_enabled("Start over") { tab.click("Start over") }
      :bring_back_oldest => if has_offers { tab.click(oldest_offer()) }
      :bring_back_newest => if has_offers { tab.click(newest_offer()) }
    }
  }

  // Each offer that's left is taken up in turn.
  var found: List<Text> = [saved_drawing(tab)]
  for _ in 0..tab.count("Bring it back") {
    tab.click(oldest_offer())
    found.push(saved_drawing(tab))
  }

  for drawing in drawings { expect found.has(drawing) }
}

test "a drawing can't be played until it has a route" {
  tab = open_easel()
  tab.click("Column 7, row 4")
  expect tab.is_disabled("Play it")
  wait_for_search()
  expect text_of(tab, ".finding").starts_with("No route was found.") and tab.is_disabled("Play it")
  put(tab, "Rock", "Column 7, row 4")
  expect tab.is_enabled("Play it")
}

test "a piece that can't go somewhere is refused with a reason" {
  tab = open_easel()
  put(tab, "Palm", "Column 2, row 3")
  expect text_of(tab, ".finding") == "A mirage can't start within arm's reach of the traveler."
  put(tab, "Bare ground", "Column 4, row 3")
  expect text_of(tab, ".finding") == "Move the oasis or the traveler out of the way first."
  expect tab.attribute("Column 4, row 3", "aria-description") == "Oasis"
}

test "the arrows move over the board, and a piece is drawn under its button" {
  tab = open_easel()
  tab.click("Oasis")
  tab.focus("Column 1, row 1")
  for key in ["up", "right", "right", "down", "enter"] { tab.press(key) }
  wait_for_paint()
  (cell, canvas) = (tab.bounding_box("Column 3, row 2"), css(".board canvas"))
  picture = tab.bounding_box(canvas)
  (x, y) = (cell.x + cell.width / 2.0 - picture.x, cell.y + cell.height / 2.0 - picture.y)
  expect tab.color_at(canvas, x, y).b > tab.color_at(canvas, x, y).r
}

fn choose(tab: BrowserTab, setting: Str) {
  tab.type("Canteen", setting)
  wait_for_search()
}

test "the author can fill the canteen, and play on that water" {
  tab = open_easel()
  expect tab.texts(css("option")) == ["Automatic"] + List.filled_by(30, i => "{i + 1}")
  expect setting_of(tab) == "Automatic"
  expect text_of(tab, ".finding") == "The shortest route is 5 steps, and the canteen will hold 8."
  choose(tab, "12")
  expect text_of(tab, ".finding") == "The shortest route is 5 steps, and the canteen will hold 12."
  tab.click("Play it")
  wait_for_search()
  expect tab.address() == "/?desert={starter_drawing}-12"
  expect text_of(tab, ".titles small") == "Drawn by a player, 12 sips"
  walk(tab, "SEEEE")
  expect text_of(tab, ".canteen") == "7 sips left"
  expect tab.name_of(css(".words .stars")) == "3 of 3 stars"
  tab.click("Draw your own")
  choose(tab, "Automatic")
  tab.click("Play it")
  wait_for_search()
  expect tab.address() == "/?desert={starter_drawing}" and text_of(tab, ".canteen") == "8 sips left"
}

test "the canteen is saved, wiped and brought back with the pieces" {
  tab = open_easel()
  choose(tab, "12")
  put(tab, "Palm", "Column 1, row 1")
  tab.reload()
  go_to_easel(tab)
  expect corner_of(tab) == "Palm" and setting_of(tab) == "12"
  tab.click("Start over")
  expect corner_of(tab) == "Bare ground" and setting_of(tab) == "Automatic"
  tab.click("Bring it back")
  expect corner_of(tab) == "Palm" and setting_of(tab) == "12"
}

test "a number alone can be wiped and brought back, even the one that Automatic would pack" {
  tab = open_easel()
  expect tab.is_disabled("Start over")
  choose(tab, "8")
  tab.click("Start over")
  expect setting_of(tab) == "Automatic" and tab.is_disabled("Start over")
  tab.click("Bring it back")
  expect setting_of(tab) == "8"
}

test "two tabs draw on the same pieces and canteen" {
  (first, second) = (open_easel(), open_easel())
  choose(first, "12")
  put(second, "Palm", "Column 1, row 1")
  choose(first, "9")
  for tab in [first, second] { expect corner_of(tab) == "Palm" and setting_of(tab) == "9" }
}

test "a number that's too small stays chosen, but can't be played until it's enough" {
  tab = open_easel()
  choose(tab, "4")
  expect text_of(tab, ".finding")
    == "No route was found. Is a canteen of 4 enough, and is there anything to back the oasis against?"
  expect setting_of(tab) == "4" and tab.is_disabled("Play it")
  put(tab, "Rock", "Column 7, row 3")
  expect text_of(tab, ".finding") == "The shortest route is 4 steps, and the canteen will hold 4."
  expect tab.is_enabled("Play it")
}

test "the canteen can be filled from the keyboard, without walking in the desert behind" {
  tab = open_easel()
  tab.focus("Column 1, row 1")
  tab.press("tab")
  expect tab.is_focused("Canteen")
  for _ in 0..7 { tab.press("down") }
  tab.press("up")
  wait_for_search()
  expect text_of(tab, ".finding") == "The shortest route is 5 steps, and the canteen will hold 6."
  expect tab.is_focused("Canteen") and text_of(tab, ".taken") == "0 steps taken"
}

test "on a phone, the canteen and the buttons share a row that's on the screen" {
  tab = open_easel()
  tab.resize(360, 640)
  choose(tab, each("Automatic", "4", "30"))
  (field, button) = (tab.bounding_box("Canteen"), tab.bounding_box("Play it"))
  expect field.y == button.y and field.y + field.height <= 640.0
  expect not tab.overflows_horizontally(css("dialog"))
}

test "a thirteenth thing is refused, and a wiped drawing is offered back for ten seconds" {
  set_time_limit(120s)
  tab = open_easel()
  tab.set_frame_rate(1)
  for column in 1..=7 { tab.click("Column {column}, row 1") }
  for column in 1..=4 { tab.click("Column {column}, row 6") }
  expect text_of(tab, ".finding") == "A desert has room for only 12 things."
  expect tab.attribute("Column 3, row 6", "aria-description") == "Rock"
  expect tab.attribute("Column 4, row 6", "aria-description") == "Bare ground"
  tab.click("Start over")
  tab.hover("Rock")
  wait(8s)
  expect tab.is_visible("Bring it back")
  wait(4s)
  expect not tab.is_visible("Bring it back")
}

test "those ten seconds don't run out while the pointer is on the notice" {
  tab = open_easel()
  tab.set_frame_rate(1)
  put(tab, "Palm", "Column 1, row 1")
  tab.click("Start over")
  tab.hover("Bring it back")
  wait(12s)
  tab.click("Bring it back")
  expect corner_of(tab) == "Palm"
}

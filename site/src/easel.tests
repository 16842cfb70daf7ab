import test_tabs { BrowserTab, css, wait }
import ./player { open_game, text_of, walk }

with test_tabs

fn open_easel() -> BrowserTab {
  tab = open_game()
  tab.click("Map")
  tab.click(css("strong", text: "Draw your own"))
  wait(200ms)
  tab
}

fn put(tab: BrowserTab, piece: Str, cell: Str) {
  tab.click(piece)
  tab.click(cell)
  wait(200ms)
}

test "a desert can be drawn, played, and drawn on again" {
  tab = open_easel()
  expect text_of(tab, ".finding") == "The shortest route is 5 steps, and the canteen will hold 8."
  put(tab, "Rock", "Column 5, row 3")
  expect text_of(tab, ".finding") == "The shortest route is 2 steps, and the canteen will hold 5."
  tab.click("Play it")
  wait(200ms)
  walk(tab, "EE")
  expect tab.is_visible("Water, at last") and text_of(tab, ".canteen") == "3 sips left"
  tab.reload()
  wait(200ms)
  walk(tab, "EE")
  tab.click("Draw your own")
  expect tab.attribute("Column 5, row 3", "aria-description") == "Rock"
  tab.click("Start over")
  expect tab.attribute("Column 5, row 3", "aria-description") == "Bare ground"
  tab.click("Bring it back")
  expect tab.attribute("Column 5, row 3", "aria-description") == "Rock"
}

test "bringing a wiped drawing back doesn't lose the one that has been drawn since" {
  tab = open_easel()
  put(tab, "Rock", "Column 1, row 1")
  tab.click("Start over")
  put(tab, "Palm", "Column 7, row 6")
  tab.click("Bring it back")
  expect tab.attribute("Column 1, row 1", "aria-description") == "Rock"
  tab.click("Bring it back")
  expect tab.attribute("Column 7, row 6", "aria-description") == "Palm"
}

type Move = draw | wipe | bring_back_oldest | bring_back_newest

// The newest notice comes first in the page.
fn newest_offer() -> Text { css("[data-kind]:first-child button", text: "Bring it back") }
fn oldest_offer() -> Text { css("[data-kind]:last-child button", text: "Bring it back") }

fn saved_drawing(tab: BrowserTab) -> Text {
  tab.stored(:local, "corner-the-mirage.sketch") else panic("nothing has been drawn")
}

test "however drawings are wiped and brought back, each can still be had" {
  set_time_limit(120s)
  tab = open_easel()
  moves: List<Move> = [:draw, :wipe, :draw, Move.all[each(0..4)], Move.all[each(0..4)]]
  var drawings = List<Text>()
  for i, move in moves {
    has_offers = tab.count("Bring it back") > 0
    match move {
      :draw => {
        if i > 0 { drawings.retain(drawing => drawing != saved_drawing(tab)) }
        tab.click("Column {i + 1}, row 1")
        drawings.push(saved_drawing(tab))
      }
      :wipe => if tab.is_enabled("Start over") { tab.click("Start over") }
      :bring_back_oldest => if has_offers { tab.click(oldest_offer()) }
      :bring_back_newest => if has_offers { tab.click(newest_offer()) }
    }
  }

  // Each offer that's left is taken up in turn.
  var found: List<Text> = [saved_drawing(tab)]
  for _ in 0..tab.count("Bring it back") {
    tab.click(oldest_offer())
    found.push(saved_drawing(tab))
  }

  for drawing in drawings { expect found.has(drawing) }
}

test "a drawing can't be played until it has a route" {
  tab = open_easel()
  tab.click("Column 7, row 4")
  expect tab.is_disabled("Play it")
  wait(200ms)
  expect text_of(tab, ".finding").starts_with("No route was found.") and tab.is_disabled("Play it")
  put(tab, "Rock", "Column 7, row 4")
  expect tab.is_enabled("Play it")
}

test "a piece that can't go somewhere is refused with a reason" {
  tab = open_easel()
  put(tab, "Palm", "Column 2, row 3")
  expect text_of(tab, ".finding") == "A mirage can't start within arm's reach of the traveler."
  put(tab, "Bare ground", "Column 4, row 3")
  expect text_of(tab, ".finding") == "Move the oasis or the traveler out of the way first."
  expect tab.attribute("Column 4, row 3", "aria-description") == "Oasis"
}

test "the arrows move over the board, and a piece is drawn under its button" {
  tab = open_easel()
  tab.click("Oasis")
  tab.focus("Column 1, row 1")
  for key in ["up", "right", "right", "down", "enter"] { tab.press(key) }
  wait(200ms)
  (cell, canvas) = (tab.bounding_box("Column 3, row 2"), css(".board canvas"))
  picture = tab.bounding_box(canvas)
  (x, y) = (cell.x + cell.width / 2.0 - picture.x, cell.y + cell.height / 2.0 - picture.y)
  expect tab.color_at(canvas, x, y).b > tab.color_at(canvas, x, y).r
}

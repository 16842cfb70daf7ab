// Steps and questions that the page tests share.
import test_tabs { BrowserTab, TestColor, css, open_tab, wait }
import ./rules/grid { Area, Direction }
import ./rules/samples { route_of }

// Two drawings, by the names that their links have. The first is crossed by EEEE, and the second,
// which the easel starts with, by SEEEE.
pub const line_drawing = "drawn-00000000000000t00o00r000000000000000000000"
pub const starter_drawing = "drawn-00000000000000t00o000000000r00000000000000"

// A low frame rate keeps the tests quick.
pub fn open_game(address: Str = "/") -> BrowserTab {
  tab = open_tab(address)
  tab.set_frame_rate(10)
  wait_for_search()
  wait_for_paint()
  tab
}

// A worker finds each hint, the easel's route, and any desert that's off the journey.
pub fn wait_for_search() { wait(100ms) }

// The next frame lays the page out and paints its canvases.
pub fn wait_for_paint() { wait(200ms) }

// Whatever is sliding, fading or being found has time to finish.
pub fn wait_to_settle() { wait(1s) }

// A page hears of a save that it didn't make, and answers it.
pub fn wait_for_outside_change() { wait(300ms) }

// These two wait until the desert has opened.
pub fn load(tab: BrowserTab, address: Str) {
  tab.visit(address)
  wait_for_search()
}

pub fn reload(tab: BrowserTab) {
  tab.reload()
  wait_for_search()
}

// Opens the map, and chooses a card such as "2. Out of Line" or "Today's desert".
pub fn choose_on_map(tab: BrowserTab, name: Str) {
  tab.click("Map")
  tab.click(css(".name, .beyond strong", text: name))
}

pub fn go_to_easel(tab: BrowserTab) {
  choose_on_map(tab, "Draw your own")
  wait_for_search()
}

// Opens the map to read part of it, and closes it again.
pub fn text_on_map(tab: BrowserTab, selector: Str) -> Text {
  tab.press("m")
  text = text_of(tab, selector)
  tab.press("escape")
  text
}

pub fn stars_on_map(tab: BrowserTab) -> Text { text_on_map(tab, ".total") }

// The cells that are in view in a desert of 7 by 5 that no mirage has drifted out of.
const usual_view = Area { left: 0, top: 0, right: 6, bottom: 4 }

// Where a cell's middle is on the canvas.
pub fn spot(tab: BrowserTab, x: F64, y: F64, in_view: Area = usual_view) -> (F64, F64) {
  box = tab.bounding_box(css("#desert"))
  (columns, rows) = (F64(in_view.width()), F64(in_view.height()))
  zoom = min(box.width / (columns + 0.5), box.height / (rows * 0.84 + 1.0))
  across = x - F64(in_view.left + in_view.right) / 2.0
  down = (y - F64(in_view.top + in_view.bottom) / 2.0) * 0.84 + 0.15
  (box.width / 2.0 + across * zoom, box.height / 2.0 + down * zoom)
}

pub fn color_at(tab: BrowserTab, x: F64, y: F64, in_view: Area = usual_view) -> TestColor {
  (across, down) = spot(tab, x, y, in_view: in_view)
  tab.color_at(css("#desert"), across, down)
}

// Reads a row of a desert at dawn back from its colors, in a chart's marks.
pub fn row_seen(tab: BrowserTab, y: Int) -> Text {
  List.filled_by(7, x => mark_for(color_at(tab, F64(x), F64(y)))).join(" ")
}

fn mark_for(color: TestColor) -> Str {
  if color.b > color.r + 30 { return "o" }
  if color.g > 200 { return "@" }
  if color.r < 140 { "#" } else { "." }
}

pub fn press_arrows(tab: BrowserTab, route: [Direction]) {
  for direction in route { tab.press(["up", "right", "down", "left"][Int(direction)]) }
}

// Takes a route such as "EEN", and lets the picture settle.
pub fn walk(tab: BrowserTab, letters: Str) {
  press_arrows(tab, route_of(letters))
  wait_to_settle()
}

pub fn text_of(tab: BrowserTab, selector: Str) -> Text { tab.texts(css(selector)).join(" | ") }

// Where the traveler is and what's in the canteen, as in "column 1, row 3 with 9".
pub fn standing(tab: BrowserTab) -> Text {
  (_, some(rest)) = tab.name_of(css("#desert")).cut_text("You are at ") else panic("nobody's there")
  "{rest.cut('.').0} with {text_of(tab, ".canteen strong")}"
}

// The easel's Canteen, and the piece at its top left.
pub fn setting_of(tab: BrowserTab) -> Text { text_of(tab, "option:checked") }
pub fn corner_of(tab: BrowserTab) -> Text? { tab.attribute("Column 1, row 1", "aria-description") }

// What a reload shows: the page's walk, the map's stars and marks, and the easel's finding.
pub fn all_that_shows(tab: BrowserTab) -> List<Text> {
  reload(tab)
  var seen: List<Text> = [tab.screen(), text_on_map(tab, ".total, .progress")]
  go_to_easel(tab)
  seen.push(text_of(tab, ".finding"))
  seen
}

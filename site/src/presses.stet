// Tells which presses are accidents. The other finger of a pinch, or the first half of a double
// click, may be anywhere, so this hears the whole page. A dialog keeps its presses to itself, and
// has to say when one is lifted.
import browser

const longest_pause_ms = 500.0
const widest_stray = 40.0

// Whether the latest touch has had two fingers down at any time.
pub var has_had_two_fingers = false

// Whether the latest press is the rest of a double click or tap on something that has since made
// way, as a dialog does when it closes.
pub var is_left_over = false

data Press { x: F64, y: F64, control: Element }

var latest: Press? = none

// The press before that one, passing over any that were left over.
var earlier: Press? = none
var lifted_at = 0.0

// These have to hear an event before the control that it's meant for.
pub fn intercept() {
  window.on_pointerdown(event => begin(event), capture: true)
  window.on_keydown(_ => forget(), capture: true)
  window.on_click(event => drop_if_left_over(event), capture: true)
}

fn begin(event: browser.PointerEvent) {
  if event.pointer_type == "touch" { @has_had_two_fingers = not event.is_primary }
  if not @is_left_over { @earlier = @latest }
  (x, y) = (event.client_x, event.client_y)
  @latest = control_at(x, y).map(control => Press { x, y, control })
  @is_left_over = false
}

// Two clicks that have a key between them aren't a double one.
fn forget() {
  @latest = none
  @is_left_over = false
}

// Stet drops some of these by itself, but not all. A screen reader's click has no press or count.
fn drop_if_left_over(event: browser.PointerEvent) {
  if not @is_left_over or event.detail == 0 { return }
  event.prevent_default()
  event.stop_propagation()
}

fn control_at(x: F64, y: F64) -> Element? {
  element = try document.element_from_point(x, y)
  element.closest("a, button") else element
}

fn has_made_way(last: Press) -> Bool { not last.control.is_same_node(control_at(last.x, last.y)) }

// This and `lift` take the page's own events, whose times follow a test's clock.
pub fn press(event: PointerEvent) {
  @is_left_over = @earlier is some(last)
    and event.time_stamp - @lifted_at < longest_pause_ms
    and (event.client_x - last.x).hypot(event.client_y - last.y) < widest_stray
    and has_made_way(last)
}

pub fn lift(event: PointerEvent) { @lifted_at = event.time_stamp }

// The browser's own count goes by the player's setting, which may allow a longer pause.
pub fn count_clicks(event: PointerEvent) {
  if event.click_count > 1 and @earlier is some(last) and has_made_way(last) {
    @is_left_over = true
  }
}

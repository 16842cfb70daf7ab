// Decides whether a press counts. The other finger of a pinch, or the first half of a double click,
// may be anywhere, so the views at the end of this file hear the whole page.
import browser
import widgets/dialog

const longest_pause_ms = 500.0
const widest_stray = 40.0

// A click is on a button or a link. A tap or a swipe is on the desert, and may be a mouse's.
pub type Gesture = click | tap(is_finger: Bool) | swipe(is_finger: Bool)

// Whether the player meant the press that has just ended.
pub fn counts(gesture: Gesture) -> Bool {
  match gesture {
    // It's part of a pinch.
    :tap(true) | :swipe(true) if @has_had_two_fingers => false

    // It may have been meant for something that's no longer there.
    :click | :tap(_) => not @latest.is_left_over
    :swipe(_) => true
  }
}

// A press is left over if it repeats one on something that has since made way, as a dialog does
// when it closes. Either sign of a repeat is enough, whichever comes first.
fn judge(is_repeat: Bool) {
  if is_repeat and @earlier is some(first) and has_made_way(first) { @latest.is_left_over = true }
}

fn is_soon_and_near(event: PointerEvent) -> Bool {
  @earlier is some(first)
    and event.time_stamp - @lifted_at < longest_pause_ms
    and (event.client_x - first.x).hypot(event.client_y - first.y) < widest_stray
}

// The browser's own count goes by the player's setting, which may allow a longer pause.
fn is_counted_as_double(event: PointerEvent) -> Bool { event.click_count > 1 }

fn has_made_way(spot: Spot) -> Bool { not spot.control.is_same_node(control_at(spot.x, spot.y)) }

fn control_at(x: F64, y: F64) -> Element? {
  element = try document.element_from_point(x, y)
  element.closest("a, button") else element
}

data Spot { x: F64, y: F64, control: Element }
data Press { spot: Spot? = none, is_left_over: Bool = false }

var latest = Press {}

// Where the press before that one landed, passing over any that were left over.
var earlier: Spot? = none
var lifted_at = 0.0

// Whether the latest touch has had two fingers down at any time.
var has_had_two_fingers = false

fn note_press(event: browser.PointerEvent) {
  if event.pointer_type == "touch" { @has_had_two_fingers = not event.is_primary }
  if not @latest.is_left_over { @earlier = @latest.spot }
  (x, y) = (event.client_x, event.client_y)
  @latest = Press { spot: control_at(x, y).map(control => Spot { x, y, control }) }
}

fn note_lift(event: PointerEvent) { @lifted_at = event.time_stamp }

// Two clicks that have a key between them aren't a double one.
fn note_key() { @latest = Press {} }

// Stet drops some of these by itself, but not all. A screen reader's click has no press or count.
fn drop_unless_it_counts(event: browser.PointerEvent) {
  if event.detail == 0 or counts(:click) { return }
  event.prevent_default()
  event.stop_propagation()
}

// The page's outermost element. The window's listeners run before any control's handler, so each
// press is noted before it's judged. Times come from the handlers, which follow a test's clock.
pub view Main(children: view(), ...main) {
  <main
    on.mount={
      window.on_pointerdown(pressed => note_press(pressed), capture: true)
      window.on_keydown(_ => note_key(), capture: true)
      window.on_click(clicked => drop_unless_it_counts(clicked), capture: true)
    }
    on.pointerdown={judge(is_soon_and_near(event))}
    on.mousedown={judge(is_counted_as_double(event))}
    on.pointerup={note_lift(event)}
    ...
  >
    children()
  </main>
}

// A dialog keeps its events from Main, so it has to time its own presses.
pub view Dialog(on.close, children: view(), ...dialog.Dialog) {
  <dialog.Dialog on.close={on.close()} on.pointerup={note_lift(event)} ...>
    children()
  </dialog.Dialog>
}

// When the browser resets its graphics, it wipes every canvas, even one that isn't on the page. So
// whatever is painted once and kept has to be painted again when this count changes.
import browser

pub var restorations = 0

// The event doesn't bubble, and comes once for each canvas.
task count_restorations {
  window.on_contextrestored(_ => @restorations += 1, capture: true)
}

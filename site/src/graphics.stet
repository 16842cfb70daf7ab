// Everything that's painted once and kept. When the browser resets its graphics, it wipes every
// canvas, even one that isn't on the page, and what's here is then painted again.
//
// So a new canvas should be a StillCanvas, unless it's painted on every frame.
import browser
import ./art/brush { Pen }
import ./art/mirage { Sprites }

var sprites = Sprites()
var resets = 0

// The event doesn't bubble, and comes once for each canvas.
task follow_resets {
  window.on_contextrestored(_ => start_afresh(), capture: true)
}

fn start_afresh() {
  @sprites = Sprites()
  @resets += 1
}

// Lends the mirages' sprites, which every picture shares.
pub fn with_sprites(draw: fn(edit Sprites)) { draw(edit @sprites) }

// It's painted when it appears, when its size changes, and after a reset. To have it painted when
// its subject changes, give it a `key`.
pub view StillCanvas(on.paint: Pen, ...canvas) {
  fn paint(canvas: HTMLCanvasElement) { on.paint(canvas.get_context("2d") else return) }

  <canvas
    aria-hidden="true"
    key={@resets}
    on.mount={ResizeObserver(_ => paint(element)).observe(element)}
    ...
  ></canvas>
}

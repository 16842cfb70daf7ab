// The canvases behind the game, which are painted again only when their size or the hour changes,
// or the browser has wiped them.
import browser
import ./art/backdrop
import ./art/brush
import ./art/light { light_at }
import ./graphics
import ./rules/journey { Hour }

pub type Layer = sky | dunes

pub view Scenery(layer: Layer, hour: Hour) {
  <canvas
    class="scenery"
    aria-hidden="true"
    key={(hour.name, graphics.restorations)}
    on.mount={keep_painted(element, layer, hour)}
  ></canvas>
}

fn keep_painted(canvas: HTMLCanvasElement, layer: Layer, hour: Hour) {
  ResizeObserver(_ => paint(canvas, layer, hour)).observe(canvas)
}

fn paint(canvas: HTMLCanvasElement, layer: Layer, hour: Hour) {
  pen = canvas.get_context("2d") else return
  size = brush.begin_frame(pen)
  match layer {
    :sky => backdrop.draw_sky(pen, size, light_at(hour))
    :dunes => backdrop.draw_dunes(pen, size, light_at(hour))
  }
}

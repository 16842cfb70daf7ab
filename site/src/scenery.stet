// The canvases behind the game.
import browser
import ./art/backdrop
import ./art/brush { Pen }
import ./art/light { light_at }
import ./graphics { StillCanvas }
import ./rules/journey { Hour }

pub type Layer = sky | dunes

pub view Scenery(layer: Layer, hour: Hour) {
  <StillCanvas class="scenery" key={hour} on.paint={paint(value, layer, hour)}/>
}

fn paint(pen: Pen, layer: Layer, hour: Hour) {
  size = brush.begin_frame(pen)
  match layer {
    :sky => backdrop.draw_sky(pen, size, light_at(hour))
    :dunes => backdrop.draw_dunes(pen, size, light_at(hour))
  }
}

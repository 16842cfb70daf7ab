// Puts one frame of the game together.
import browser
import ../rules/scene { Scene }
import ./brush { Pen, Point, at, begin_frame }
import ./camera { Camera, middle_of, size_of, spot_of }
import ./figures { draw_figure }
import ./ground { draw_ground }
import ./light { Light }
import ./mirage { Sprites, draw_haze, draw_mirage }
import ./traveler { draw_traveler }

pub fn draw(pen: Pen, edit sprites: Sprites, scene: Scene, light: Light, time: F64) {
  screen = begin_frame(pen)
  camera = Camera.framing([scene])
  at(pen, camera.to_screen(Point {}, screen), () => {
    pen.scale(camera.zoom(screen), camera.zoom(screen))
    draw_ground(pen, scene.ground, light)
    for thing in scene.things {
      at(pen, middle_of(thing.area), () => {
        if thing.is_solid {
          return draw_figure(pen, thing.kind, size_of(thing.area), time)
        }

        draw_haze(pen, size_of(thing.area), time)
        draw_mirage(pen, edit sprites, thing, time)
      })
    }

    at(pen, spot_of(scene.traveler), () => draw_traveler(pen, 1.0, 0.0, time))
  })
}

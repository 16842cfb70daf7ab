// Marks that help the player to choose a step.
import browser
import ../rules/grid { Direction }
import ../rules/scene { Scene }
import ./brush { Pen, at, glow, line, oval }
import ./camera { spot_of }
import ./effects { at_side, draw_knock }

// Shows what a step would do: an arrow on each mirage that would move, and a bar where one would
// be stopped.
pub fn draw_forecast(pen: Pen, scene: Scene, direction: Direction) {
  next = scene.after(direction) else return
  draw_signpost(pen, scene, direction, "#fff4e0b0")
  for i, thing in scene.things {
    if next.things[i].area != thing.area {
      at_side(pen, thing.area, direction, () => draw_arrow(pen, "#e4fcff", 0.13))
    } else if not thing.is_solid {
      draw_knock(pen, thing.area, direction, 0.0)
    }
  }
}

pub fn draw_hint(pen: Pen, scene: Scene, direction: Direction) {
  spot = spot_of(scene.traveler.moved(direction))
  glow(pen, "#ffd166", spot.x, spot.y, 0.65)
  draw_signpost(pen, scene, direction, "#ffd166")
}

// An arrow on the cell that a step leads to.
fn draw_signpost(pen: Pen, scene: Scene, direction: Direction, color: Str) {
  at(pen, spot_of(scene.traveler.moved(direction)), () => {
    pen.rotate(F64(direction.dy).atan2(F64(direction.dx)))
    draw_arrow(pen, color, 0.24)
  })
}

fn draw_arrow(pen: Pen, color: Str, radius: F64) {
  pen.scale(radius, radius)
  oval(pen, color, 0.0, 0.0, 1.0, 1.0)
  line(pen, "#43303f", 0.24, [(-0.12, -0.44), (0.34, 0.0), (-0.12, 0.44)])
}

// What a walk leaves in the picture: footprints, knocks, flashes, and flowers or vultures at its
// end.
import browser
import math { tau }
import ../rules/grid { Area, Direction }
import ../rules/scene { Scene, sips_in_a_well }
import ../rules/things { Thing }
import ../rules/walk { Walk }
import ./brush { Pen, Point, at, begin_line, glow, line, noise, oval, polygon }
import ./camera { cell_depth, middle_of, size_of, spot_of }
import ./figures { draw_flower, draw_reeds }
import ./ground { fill_plates }
import ./motion { eased }

// Draws at the middle of one side of an area, turned so that x points out of it.
pub fn at_side(pen: Pen, area: Area, side: Direction, draw: fn()) {
  half = size_of(area) / 2.0
  at(pen, middle_of(area) + Point { x: half.x * F64(side.dx), y: half.y * F64(side.dy) }, () => {
    pen.rotate(F64(side.dy).atan2(F64(side.dx)))
    draw()
  })
}

pub fn draw_footprints(pen: Pen, walk: Walk) {
  for i, direction in walk.steps {
    at_side(pen, Area.at(walk.scenes[i].traveler), direction, () => {
      pen.global_alpha = max(0.3, 1.0 - 0.08 * F64(walk.steps.size - i))
      for foot in [-1.0, 1.0] {
        oval(pen, "#ffe9cc70", 0.21 * foot, 0.06 * foot, 0.062, 0.03)
      }
    })
  }
}

// Lights the edge by which a mirage was stopped.
pub fn draw_knock(pen: Pen, area: Area, direction: Direction, age: F64) {
  at_side(pen, area, direction, () => {
    pen.global_alpha = 1.0 - eased(3.0 * (age - 0.3))
    glow(pen, "#ffd166", 0.0, 0.0, 0.4)
    line(pen, "#ffe9a8", 0.06, [(0.0, -0.24), (0.0, 0.24)])
  })
}

// The flash as something turns solid.
pub fn draw_flash(pen: Pen, thing: Thing, age: F64) {
  reach = size_of(thing.area) / 2.0 + Point { x: 0.5, y: 0.5 * cell_depth } * eased(4.0 * age)
  at(pen, middle_of(thing.area), () => {
    pen.global_alpha = 1.0 - eased(4.0 * (age - 0.25))
    glow(pen, "#fff2c4", 0.0, -0.1, 0.9)
    for spark in 0..18 {
      (angle, far) = (tau * F64(spark) / 18.0, 0.75 + 0.4 * noise(spark))
      oval(pen, "#ffe9a8", angle.cos() * reach.x * far, angle.sin() * reach.y * far, 0.03, 0.03)
    }

    if thing.kind == :well {
      pen.global_alpha = 1.0 - eased(5.0 * (age - 1.0))
      at(
        pen,
        Point { y: -0.3 - 0.4 * eased(2.0 * age) },
        () => draw_label(pen, "+{sips_in_a_well}"),
      )
    }
  })
}

// Browsers round a tiny font's size, so this scales down a large one.
fn draw_label(pen: Pen, label: Str) {
  pen.scale(0.01, 0.01)
  pen.font = "700 40px Georgia, serif"
  pen.text_align = :center
  begin_line(pen, "#17405a", 7.0)
  pen.stroke_text(label, 0, 0)
  pen.fill_style = "#b8f6ff"
  pen.fill_text(label, 0, 0)
}

// When the traveler arrives, the clay turns green in a wave that spreads from where they stand.
pub fn draw_bloom(pen: Pen, scene: Scene, age: F64, time: F64) {
  for cell in scene.ground.cells() {
    away = F64(cell.x - scene.traveler.x).hypot(F64(cell.y - scene.traveler.y))
    growth = eased(4.0 * (age - 0.15 - 0.14 * away))
    hue = 120.0 - 7.0 * away + 10.0 * noise(cell.x, cell.y)
    fill_plates(pen, Area.at(cell), "hsl({hue} 46% 48% / {growth * 0.85})")
    for i, petals in ["#ff7fa8", "#fff4e0", "#ffc94d"] {
      offset = Point { x: noise(cell.x, cell.y, i + 10) * 0.7 - 0.35, y: 0.24 * F64(i) - 0.2 }
      at(pen, spot_of(cell) + offset, () => {
        pen.scale(growth, growth)
        draw_reeds(pen, 0.17, time + F64(cell.x))
        if noise(cell.x, cell.y, i + 20) < 0.5 { draw_flower(pen, petals, 0.0, -0.17) }
      })
    }
  }
}

pub fn draw_vultures(pen: Pen, over: Point, age: F64, time: F64) {
  for bird in 0..3 {
    angle = time * 0.9 + tau * F64(bird) / 3.0
    at(pen, over + Point { x: 0.7 * angle.cos(), y: 0.2 * angle.sin() - 0.7 }, () => {
      pen.global_alpha = eased(2.0 * age)
      lift = 0.04 * (time * 3.0 + F64(bird)).sin()
      for side in [-1.0, 1.0] {
        wing = [(0.0, -0.02), (0.13 * side, lift - 0.1), (0.32 * side, lift), (0.0, 0.05)]
        polygon(pen, "#1c0f1c", wing)
      }

      oval(pen, "#e09a8a", 0.0, 0.0, 0.028, 0.034)
    })
  }
}

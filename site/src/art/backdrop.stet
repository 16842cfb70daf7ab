// The sky and the dunes, which play no part in the puzzle.
import browser
import ./brush { Pen, Point, glow, noise, oval, polygon }
import ./light { Light }

pub fn draw_sky(pen: Pen, size: Point, light: Light) {
  air = pen.create_linear_gradient(0, 0, 0, size.y)
  air.add_color_stop(0, light.sky[0])
  air.add_color_stop(0.6, light.sky[1])
  air.add_color_stop(1, light.sky[2])
  pen.fill_style = air
  pen.fill_rect(0, 0, size.x, size.y)
  for star in 0..light.star_count {
    (x, y) = (noise(star, 1) * size.x, noise(star, 2).powi(2) * size.y * 0.8)
    radius = 0.4 + 0.8 * noise(star, 3)
    oval(pen, "#ffffff90", x, y, radius, radius)
  }

  // On a narrow screen the words fill the sky, so the sun keeps below them.
  down = if size.x < 900.0 { 0.92 } else { light.sun_down }
  (x, y, radius) = (light.sun_across * size.x, down * size.y, min(size.y * 0.17, size.x * 0.04))
  glow(pen, light.sun, x, y, radius * 5.0)
  oval(pen, light.sun, x, y, radius, radius)
  draw_mesas(pen, size, "{light.mesas}55", range: 1)
  draw_mesas(pen, size, light.mesas, range: 2)
}

const mesa_outline = [(0.0, 0.0), (0.24, 0.45), (0.28, 1.0), (0.62, 0.94), (0.68, 0.38), (1.0, 0.0)]
const mesa_spacing = 270.0

fn draw_mesas(pen: Pen, size: Point, color: Str, range: Int) {
  for mesa in 0..=(size.x / mesa_spacing).to_int_clamped() {
    left = (F64(mesa) + 0.4 * noise(mesa, range, 1) - 0.25 * F64(range)) * mesa_spacing
    width = 70.0 + 120.0 * noise(mesa, range, 2)
    height = size.y * (0.06 + 0.11 * noise(mesa, range, 3))
    polygon(pen, color, mesa_outline.map(((x, y)) => (left + x * width, size.y - y * height)))
  }
}

const ridge_count = 8

pub fn draw_dunes(pen: Pen, size: Point, light: Light) {
  sand = pen.create_linear_gradient(0, 0, 0, size.y)
  sand.add_color_stop(0, light.far_sand)
  sand.add_color_stop(1, light.near_sand)
  pen.fill_style = sand
  pen.fill_rect(0, 0, size.x, size.y)
  for ridge in 1..=ridge_count {
    nearness = F64(ridge) / F64(ridge_count)
    width = 150.0 + 520.0 * nearness
    for dune in -1..=(size.x / width).to_int_clamped() {
      x = (F64(dune) + 0.5 * F64(ridge % 2) + 0.5 * noise(dune, ridge)) * width
      y = size.y * nearness.pow(1.7) * (0.84 + 0.1 * noise(dune, ridge, 1))
      draw_dune(pen, Point { x, y }, width * (0.5 + 0.3 * noise(dune, ridge, 2)), light)
    }
  }
}

// A dune is a lit face and a shaded one, which meet at a winding crest and fade into the sand.
fn draw_dune(pen: Pen, peak: Point, reach: F64, light: Light) {
  pen.save()
  pen.translate(peak.x, peak.y)
  pen.scale(if light.sun_across < 0.5 { reach } else { -reach }, reach * 0.3)
  for (color, opacity, side) in [(light.far_sand, "d0", -1.0), (light.shade, "60", 1.0)] {
    face = pen.create_linear_gradient(0, 0, 0, 1)
    face.add_color_stop(0, "{color}{opacity}")
    face.add_color_stop(1, "{color}00")
    pen.fill_style = face
    pen.begin_path()
    pen.move_to(side * 1.3, 1)
    pen.bezier_curve_to(side * 0.6, 0.7, side * 0.3, 0, 0, 0)
    pen.bezier_curve_to(0.25, 0.3, -0.3, 0.5, 0.1, 1)
    pen.fill()
  }

  pen.restore()
}

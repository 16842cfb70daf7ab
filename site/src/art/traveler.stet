// The traveler, in a white robe, an indigo turban and a red scarf.
import browser
import ./brush { Pen, begin_line, line, oval, slab }

// `facing` is 1 for east and -1 for west. `stride` rises from 0 to 1 and falls again during a step.
pub fn draw_traveler(pen: Pen, facing: F64, stride: F64, time: F64) {
  oval(pen, "#2a102850", 0.0, 0.23, 0.27, 0.1)
  pen.scale(facing, 1)
  pen.translate(0, 0.22 - 0.09 * stride)
  pen.rotate(0.1 * stride)
  for side in [-1.0, 1.0] {
    oval(pen, "#3a2420", side * (0.07 + 0.08 * stride), 0.0, 0.065, 0.036)
  }

  line(pen, "#4a2c1c", 0.034, [(0.26 + 0.08 * stride, 0.02), (0.29, -0.74)])
  pen.scale(1, 1.0 + 0.012 * (time * 2.4).sin())
  draw_robe(pen)
  draw_scarf(pen, time)
  draw_head(pen)
}

fn draw_robe(pen: Pen) {
  pen.fill_style = "#fbf0dc"
  pen.begin_path()
  pen.move_to(-0.1, -0.52)
  pen.quadratic_curve_to(-0.2, -0.3, -0.21, -0.05)
  pen.quadratic_curve_to(0, 0.03, 0.18, -0.05)
  pen.quadratic_curve_to(0.16, -0.3, 0.1, -0.52)
  pen.fill()
  line(pen, "#d9c2a4", 0.02, [(0.03, -0.24), (0.05, -0.05)])
  line(pen, "#6b4126", 0.024, [(0.08, -0.48), (-0.13, -0.24)])
  oval(pen, "#6b4126", -0.14, -0.2, 0.085, 0.085)
  oval(pen, "#2fb4d1", -0.14, -0.2, 0.05, 0.05)
  line(pen, "#e8d5b8", 0.09, [(0.08, -0.42), (0.21, -0.36)])
  oval(pen, "#a8683f", 0.275, -0.37, 0.04, 0.04)
}

fn draw_scarf(pen: Pen, time: F64) {
  flutter = 0.04 * (time * 4.5).sin()
  begin_line(pen, "#d42f35", 0.07)
  pen.move_to(0.09, -0.5)
  pen.line_to(-0.08, -0.5)
  pen.bezier_curve_to(-0.18, -0.54 + flutter, -0.25, -0.44 - flutter, -0.36, -0.5 + flutter)
  pen.stroke()
}

fn draw_head(pen: Pen) {
  oval(pen, "#2c4aa8", 0.0, -0.65, 0.145, 0.14)
  oval(pen, "#4268d0", -0.005, -0.735, 0.16, 0.085)
  slab(pen, "#c98a5a", -0.03, -0.69, 0.17, 0.085, radius: 0.04)
  for x in [0.035, 0.1] { oval(pen, "#241420", x, -0.648, 0.014, 0.02) }
}

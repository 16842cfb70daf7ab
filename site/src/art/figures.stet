// The things in a desert, as they look once they're solid. Each is drawn round the middle of the
// ground that it stands on.
import browser
import math { tau }
import ../rules/things { Kind }
import ./brush { Pen, Point, at, begin_line, line, noise, oval, polygon, slab }

pub fn draw_figure(pen: Pen, kind: Kind, size: Point, time: F64) {
  match kind {
    :rock => draw_rock(pen)
    :palm => draw_palm(pen, time)
    :wall => draw_wall(pen, size)
    :well => draw_well(pen)
    :oasis => draw_oasis(pen, time)
  }
}

fn draw_rock(pen: Pen) {
  peak = (0.12, -0.52)
  shoulder = (-0.2, -0.44)
  brow = (0.03, -0.24)
  foot = (0.08, 0.33)
  polygon(pen, "#43303f", [shoulder, peak, (0.33, -0.24), (0.43, 0.2), foot, (-0.1, 0.2)])
  polygon(pen, "#75585e", [shoulder, brow, foot, (-0.28, 0.29), (-0.42, 0.16), (-0.33, -0.17)])
  polygon(pen, "#a8837c", [shoulder, peak, (0.24, -0.35), brow, (-0.27, -0.29)])
  line(pen, "#5c4350", 0.018, [(-0.33, -0.05), (-0.14, 0.02), (0.03, 0.0)])
  line(pen, "#5c4350", 0.018, [(-0.24, 0.14), (-0.06, 0.18)])
  polygon(pen, "#8a696a", [(0.19, 0.34), (0.25, 0.19), (0.36, 0.18), (0.42, 0.32)])
}

fn draw_palm(pen: Pen, time: F64) {
  crown = Point { x: 0.04 + 0.015 * (time * 1.3).sin(), y: -0.42 }
  oval(pen, "#e9bf85", -0.03, 0.21, 0.22, 0.09)
  begin_line(pen, "#6b4126", 0.12)
  pen.move_to(-0.04, 0.17)
  pen.quadratic_curve_to(-0.12, -0.15, crown.x, crown.y)
  pen.stroke()
  for (x, y) in [(-0.055, 0.09), (-0.065, -0.02), (-0.055, -0.13), (-0.035, -0.24)] {
    line(pen, "#a9743f", 0.028, [(x - 0.04, y), (x + 0.03, y + 0.01)])
  }

  for i, angle in [0.55, 0.0, -0.55, -1.1] {
    for side in [-1.0, 1.0] {
      at(pen, crown, () => {
        pen.scale(side * (1.0 - 0.05 * F64(i)), 1.0 - 0.1 * F64(i))
        pen.rotate(angle + 0.05 * (time * 1.7 + F64(i) + side).sin())
        draw_frond(pen, ["#17603f", "#23804a", "#3a9c52", "#63b95c"][i])
      })
    }
  }

  for x in [-0.04, 0.04] {
    oval(pen, "#e08a2b", crown.x + x, crown.y + 0.05, 0.04, 0.045)
  }
}

fn draw_frond(pen: Pen, color: Str) {
  pen.fill_style = color
  pen.begin_path()
  pen.move_to(0, 0)
  pen.quadratic_curve_to(0.26, -0.24, 0.47, 0.07)
  pen.quadratic_curve_to(0.24, -0.02, 0, 0.03)
  pen.fill()
}

const wall_height = 0.39

fn draw_wall(pen: Pen, size: Point) {
  width = if size.x > 1.0 { size.x - 0.16 } else { 0.62 }
  depth = if size.x > 1.0 { 0.36 } else { size.y - 0.24 }
  (left, back, brink) =
    (-width / 2.0, 0.05 - depth / 2.0 - wall_height, 0.05 + depth / 2.0 - wall_height)
  slab(pen, "#8a5636", left, back, width, depth + wall_height, radius: 0.04)
  slab(pen, "#cf9f66", left, back, width, depth, radius: 0.04)
  at(pen, Point { x: left, y: back }, () => lay_bricks(pen, width, depth, 0.2, lightness: 76.0))
  at(
    pen,
    Point { x: left, y: brink },
    () => lay_bricks(pen, width, wall_height, 0.13, lightness: 50.0),
  )
}

fn lay_bricks(pen: Pen, width: F64, height: F64, course: F64, lightness: F64) {
  rows = (height / course).round().to_int_clamped()
  columns = (width / 0.3).round().to_int_clamped()
  brick = Point { x: width / F64(columns), y: height / F64(rows) }
  for row in 0..rows {
    for column in 0..columns + row % 2 {
      start = (F64(column) - 0.5 * F64(row % 2)) * brick.x
      (left, right) = (max(start, 0.0), min(start + brick.x, width))
      color = "hsl(34 58% {lightness + 9.0 * noise(row, column)}%)"
      slab(pen, color, left + 0.01, F64(row) * brick.y + 0.01, right - left - 0.02, brick.y - 0.02)
    }
  }
}

fn draw_well(pen: Pen) {
  oval(pen, "#857c86", 0.0, 0.18, 0.32, 0.15)
  slab(pen, "#857c86", -0.32, 0.0, 0.64, 0.19)
  for (x, y) in [(-0.22, 0.14), (-0.08, 0.19), (0.08, 0.19), (0.22, 0.14)] {
    slab(pen, "#a79da1", x - 0.055, y, 0.11, 0.1)
  }

  oval(pen, "#ddd2c8", 0.0, 0.0, 0.33, 0.16)
  oval(pen, "#26384f", 0.0, 0.0, 0.24, 0.105)
  oval(pen, "#2fb4d1", 0.0, 0.03, 0.2, 0.072)
  for x in [-0.28, 0.28] { line(pen, "#5e3a24", 0.055, [(x, 0.0), (x, -0.42)]) }
  line(pen, "#f0dcb4", 0.016, [(0.0, -0.4), (0.0, -0.24)])
  polygon(pen, "#7a4a2a", [(-0.075, -0.26), (0.075, -0.26), (0.055, -0.13), (-0.055, -0.13)])
  polygon(pen, "#b8352f", [(-0.41, -0.37), (-0.27, -0.58), (0.27, -0.58), (0.41, -0.37)])
  for x in [-0.2, 0.0, 0.2] {
    line(pen, "#f6dfbd", 0.05, [(x * 0.8, -0.555), (x * 1.2, -0.395)])
  }
}

fn draw_oasis(pen: Pen, time: F64) {
  oval(pen, "#2f8a4c", 0.0, 0.02, 0.48, 0.37)
  for (x, y) in [(-0.3, -0.16), (-0.1, -0.26), (0.27, -0.2)] {
    at(pen, Point { x, y }, () => draw_reeds(pen, 0.36 - x * 0.2, time + x * 9.0))
  }

  oval(pen, "#f5e3ae", 0.0, 0.03, 0.41, 0.29)
  oval(pen, "#0f8fc0", 0.0, 0.03, 0.37, 0.25)
  oval(pen, "#25c4e0", 0.0, 0.06, 0.33, 0.21)
  for ripple in 0..2 {
    spread = (time * 0.35 + 0.3 + 0.5 * F64(ripple)).floor_mod(1.0)
    begin_line(pen, "rgb(255 255 255 / {1.0 - spread})", 0.018)
    pen.ellipse(0, 0.06, 0.3 * spread, 0.18 * spread, 0, 0, tau)
    pen.stroke()
  }

  for (x, y) in [(-0.35, 0.24), (0.38, 0.17), (0.24, 0.31)] { draw_flower(pen, "#ff7fa8", x, y) }
}

pub fn draw_reeds(pen: Pen, height: F64, time: F64) {
  for blade in -2..=2 {
    lean = height * (0.2 * F64(blade) + 0.06 * (time * 1.6).sin())
    tip = (lean, -height * (1.0 - 0.15 * F64(blade.abs())))
    polygon(pen, if blade % 2 == 0 { "#4fb35a" } else { "#1f7545" }, [
      (-0.04, 0.0),
      tip,
      (0.04, 0.0),
    ])
  }
}

pub fn draw_flower(pen: Pen, color: Str, x: F64, y: F64) {
  oval(pen, color, x, y, 0.06, 0.026)
  oval(pen, color, x, y, 0.028, 0.055)
  oval(pen, "#ffe27a", x, y, 0.02, 0.02)
}

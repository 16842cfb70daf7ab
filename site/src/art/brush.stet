// Small helpers that all of the drawings share.
import browser
import math { tau }

pub type Pen = CanvasRenderingContext2D

pub data Point { x: F64 = 0.0, y: F64 = 0.0 }
pub Point is vector

pub fn oval(pen: Pen, color: Str, x: F64, y: F64, radius_x: F64, radius_y: F64) {
  pen.fill_style = color
  pen.begin_path()
  pen.ellipse(x, y, radius_x, radius_y, 0, 0, tau)
  pen.fill()
}

pub fn slab(pen: Pen, color: Str, x: F64, y: F64, width: F64, height: F64, radius: F64 = 0.02) {
  pen.fill_style = color
  pen.begin_path()
  pen.round_rect(x, y, width, height, [radius])
  pen.fill()
}

pub fn polygon(pen: Pen, color: Str, corners: [(F64, F64)]) {
  pen.fill_style = color
  pen.begin_path()
  for (x, y) in corners { pen.line_to(x, y) }
  pen.fill()
}

// Begins a path that the caller will stroke.
pub fn begin_line(pen: Pen, color: Str, width: F64) {
  pen.stroke_style = color
  pen.line_width = width
  pen.line_cap = :round
  pen.line_join = :round
  pen.begin_path()
}

pub fn line(pen: Pen, color: Str, width: F64, points: [(F64, F64)]) {
  begin_line(pen, color, width)
  for (x, y) in points { pen.line_to(x, y) }
  pen.stroke()
}

// A soft disk of light. `color` is written as "#rrggbb".
pub fn glow(pen: Pen, color: Str, x: F64, y: F64, radius: F64) {
  light = pen.create_radial_gradient(x, y, 0, x, y, radius)
  light.add_color_stop(0, "{color}90")
  light.add_color_stop(0.4, "{color}38")
  light.add_color_stop(1, "{color}00")
  pen.fill_style = light
  pen.fill_rect(x - radius, y - radius, 2.0 * radius, 2.0 * radius)
}

// Draws with the origin moved, and then puts the pen back as it was.
pub fn at(pen: Pen, origin: Point, draw: fn()) {
  pen.save()
  pen.translate(origin.x, origin.y)
  draw()
  pen.restore()
}

// A number from 0 to 1 that looks random, but is the same in every frame.
pub fn noise(a: Int, b: Int = 0, c: Int = 0) -> F64 {
  (F64(a * 127 + b * 311 + c * 74 + 19).sin() * 43758.5453).floor_mod(1.0)
}

// Clears a canvas, and gives it as many pixels as it covers on the screen. Returns its size in CSS
// pixels, which the pen then draws in.
pub fn begin_frame(pen: Pen) -> Point {
  canvas = pen.canvas
  size = Point { x: F64(canvas.client_width), y: F64(canvas.client_height) }
  ratio = min(window.device_pixel_ratio, 2.0)
  (width, height) = ((size.x * ratio).to_int_clamped(), (size.y * ratio).to_int_clamped())
  if canvas.width != width { canvas.width = width }
  if canvas.height != height { canvas.height = height }
  pen.set_transform(ratio, 0, 0, ratio, 0, 0)
  pen.clear_rect(0, 0, size.x, size.y)
  size
}

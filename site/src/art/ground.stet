// The pan of cracked clay that the traveler can walk on. Each plate of clay is one cell.
import browser
import ../rules/grid { Area, Cell }
import ../rules/scene { Scene }
import ./brush { Pen, Point, at, begin_line, line, noise, oval }
import ./camera { cell_depth, spot_of }
import ./light { Light }

pub fn draw_ground(pen: Pen, ground: Area, light: Light) {
  begin_line(pen, "{light.shade}26", 0.26)
  trace_edge(pen, ground)
  pen.stroke()
  at(pen, Point { y: 0.06 }, () => fill_plates(pen, ground, light.shade))
  for cell in ground.cells() { draw_plate(pen, cell, light) }
}

// Marks the cells faintly out to whatever has drifted off the ground, so that they can be counted.
pub fn mark_dunes(pen: Pen, scene: Scene, light: Light) {
  var marked = scene.ground
  for thing in scene.things { marked = marked.joined(thing.area) }
  if marked == scene.ground { return }

  // The lines are one path, so that they're no darker where they cross.
  begin_line(pen, "{light.shade}70", 0.03)
  for x in marked.left..=marked.right + 1 {
    pen.move_to(F64(x), F64(marked.top) * cell_depth)
    pen.line_to(F64(x), F64(marked.bottom + 1) * cell_depth)
  }

  for y in marked.top..=marked.bottom + 1 {
    pen.move_to(F64(marked.left), F64(y) * cell_depth)
    pen.line_to(F64(marked.right + 1), F64(y) * cell_depth)
  }

  pen.stroke()
}

fn draw_plate(pen: Pen, cell: Cell, light: Light) {
  dustiness = 0.05 * F64((cell.x + cell.y) % 2) + 0.07 * noise(cell.x, cell.y)
  fill_plates(pen, Area.at(cell), light.clay)
  pen.fill_style = "rgb(255 235 210 / {dustiness})"
  pen.fill()
  pen.stroke_style = light.cracks
  pen.line_width = 0.034
  pen.stroke()
  at(pen, spot_of(cell), () => draw_wear(pen, cell, light))
}

fn draw_wear(pen: Pen, cell: Cell, light: Light) {
  (x, y) = (noise(cell.x, cell.y, 1) * 0.6 - 0.3, noise(cell.x, cell.y, 2) * 0.5 - 0.25)
  if noise(cell.x, cell.y, 3) < 0.4 {
    edge = (cell_depth / 2.0 - 0.02).copysign(y)
    crack = [(x, edge), (x + y * 0.3, edge * 0.72), (x * 0.8, edge * 0.55), (x * 0.7, edge * 0.3)]
    line(pen, "{light.cracks}a0", 0.012, crack)
  } else {
    oval(pen, "{light.cracks}90", x, y, 0.022, 0.014)
    oval(pen, "{light.cracks}70", x + y * 0.5, y + 0.05, 0.013, 0.009)
  }
}

pub fn fill_plates(pen: Pen, area: Area, color: Str) {
  pen.fill_style = color
  pen.begin_path()
  trace_edge(pen, area)
  pen.fill()
}

// Follows the cracks round an area. They bend at every half cell.
fn trace_edge(pen: Pen, area: Area) {
  (left, right) = (2 * area.left, 2 * area.right + 2)
  (top, bottom) = (2 * area.top, 2 * area.bottom + 2)
  for x in left..right { trace_bend(pen, x, top) }
  for y in top..bottom { trace_bend(pen, right, y) }
  for x in reverse left..right { trace_bend(pen, x + 1, bottom) }
  for y in reverse top..bottom { trace_bend(pen, left, y + 1) }
  pen.close_path()
}

fn trace_bend(pen: Pen, x: Int, y: Int) {
  across = F64(x) / 2.0 + 0.08 * (noise(x, y, 5) - 0.5)
  down = F64(y) / 2.0 + 0.08 * (noise(x, y, 6) - 0.5)
  pen.line_to(across, down * cell_depth)
}

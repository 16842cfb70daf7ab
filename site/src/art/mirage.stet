// A mirage is its figure, bleached by the haze and cut into strips that waver.
import browser
import ../rules/things { Kind, Thing }
import ./brush { Pen, Point, begin_line }
import ./camera { size_of }
import ./figures { draw_figure }

const pixels_per_cell = 160.0
const strip_pixels = 8
const headroom = 0.5

// The bleached figures, by their kind, width and height. Each is painted when it's first needed.
pub type Sprites { painted: Map<(Kind, Int, Int), HTMLCanvasElement> = Map() }

pub fn Sprites.new() -> Sprites { Sprites {} }

fn Sprites.of(edit self, thing: Thing) -> HTMLCanvasElement {
  shape = (thing.kind, thing.area.width(), thing.area.height())
  if @painted.get(shape) is some(sprite) { return sprite }
  @painted.get_or_insert(shape, bleached(thing.kind, size_of(thing.area)))
}

fn bleached(kind: Kind, size: Point) -> HTMLCanvasElement {
  sprite = document.create_element("canvas")
  sprite.width = size.x * pixels_per_cell
  sprite.height = (size.y + headroom) * pixels_per_cell
  pen = sprite.get_context("2d") else return sprite
  pen.scale(pixels_per_cell, pixels_per_cell)
  pen.translate(size.x / 2.0, size.y / 2.0 + headroom)
  draw_figure(pen, kind, size, 0.0)

  // The oasis keeps more of its color, so that it stands out as the goal.
  pen.reset_transform()
  pen.global_composite_operation = :source_atop
  pen.fill_style = if kind == :oasis { "#c8f8ff30" } else { "#b4eeff88" }
  pen.fill_rect(0, 0, sprite.width, sprite.height)
  sprite
}

pub fn draw_mirage(pen: Pen, edit sprites: Sprites, thing: Thing, time: F64) {
  sprite = sprites.of(thing)
  size = size_of(thing.area)
  top = -size.y / 2.0 - headroom - 0.04 + 0.015 * (time * 1.8).sin()
  strip_height = F64(strip_pixels) / pixels_per_cell
  for row in 0..sprite.height by strip_pixels {
    y = top + F64(row) / pixels_per_cell
    x = -size.x / 2.0 + 0.016 * (y * 15.0 + time * 3.6).sin() + 0.008 * (y * 6.0 - time * 2.1).sin()
    pen.draw_image(sprite, 0, row, sprite.width, strip_pixels, x, y, size.x, strip_height)
  }
}

// The patch of haze under a mirage, which shows exactly which cells it covers.
pub fn draw_haze(pen: Pen, size: Point, time: F64) {
  begin_line(pen, "#e4fcffd0", 0.022)
  pen.set_line_dash([0.06, 0.08])
  pen.line_dash_offset = time * 0.08
  pen.round_rect(0.06 - size.x / 2.0, 0.06 - size.y / 2.0, size.x - 0.12, size.y - 0.12, [0.16])
  pen.fill_style = "#58c8ff66"
  pen.fill()
  pen.stroke()
}

// Which part of the desert is on the screen. The picture is measured in cells' widths.
import ../rules/grid { Area, Cell }
import ../rules/scene { Scene }
import ./brush { Point }

// The ground is seen at a slant, so a cell is less deep than it's wide.
pub const cell_depth = 0.84

pub fn middle_of(area: Area) -> Point {
  Point {
    x: F64(area.left + area.right + 1) / 2.0,
    y: F64(area.top + area.bottom + 1) / 2.0 * cell_depth,
  }
}

pub fn spot_of(cell: Cell) -> Point { middle_of(Area.at(cell)) }

pub fn size_of(area: Area) -> Point {
  Point { x: F64(area.width()), y: F64(area.height()) * cell_depth }
}

pub data Camera { middle: Point, size: Point }

// Takes in the ground, and everywhere that a mirage has drifted in these scenes. Counting the
// earlier ones keeps the camera from swaying as the traveler paces to and fro.
pub fn Camera.framing(scenes: [Scene]) -> Camera {
  var seen = scenes[0].ground
  for scene in scenes {
    for thing in scene.things { seen = seen.joined(thing.area) }
  }

  // The margin is larger at the top, where things stand up from the ground.
  Camera {
    middle: middle_of(seen) - Point { y: 0.15 },
    size: size_of(seen) + Point { x: 0.5, y: 1.0 },
  }
}

// How many pixels wide a cell is, on a screen of this size.
pub fn Camera.zoom(self, screen: Point) -> F64 { min(screen.x / @size.x, screen.y / @size.y) }

pub fn Camera.to_screen(self, spot: Point, screen: Point) -> Point {
  screen / 2.0 + (spot - @middle) * @zoom(screen)
}

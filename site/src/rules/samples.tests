// Builds scenes and walks from text, for the other tests.
import ./chart
import ./desert { Desert }
import ./grid { Area, Cell, Direction }
import ./scene { Scene }
import ./things { Kind, Thing }
import ./walk { Walk }

pub fn scene_of(picture: Str, water: Int = 20) -> Scene {
  chart.read_scene(picture, water) else panic("the chart is faulty")
}

pub fn route_of(letters: Str) -> List<Direction> {
  chart.read_route(letters) else panic("the route is faulty")
}

// A walk that has tried these steps, in a desert with this known route.
pub fn walk_of(start: Scene, known_route: Str, steps: Str) -> Walk {
  var walk = Walk(Desert(start, route_of(known_route)) else panic("that route doesn't arrive"))
  for direction in route_of(steps) { walk.step(direction) }
  walk
}

pub type Position = Int where 0 <= it <= 5
pub type Span = Int where 1 <= it <= 3

pub data Placing {
  kind: Kind,
  x: Position,
  y: Position,
  length: Span,
  is_upright: Bool,
  is_solid: Bool,
}

// A ground of 6 by 5, with as many of these things as fit. Only a wall is longer than one cell.
pub fn scattered(placings: [Placing], water: Int) -> Scene {
  var scene = scene_of(". . . . . .\n. . . . . .\n. . @ . . .\n. . . . . .\n. . . . . .", water)
  for placing in placings {
    length: Int = if placing.kind == :wall { placing.length } else { 1 }
    (width, height) = if placing.is_upright { (1, length) } else { (length, 1) }
    area = Area.at(Cell { x: placing.x, y: placing.y }, width, height)
    thing = Thing { kind: placing.kind, area, is_solid: placing.is_solid or placing.kind == :rock }
    scene = Scene(scene.ground, scene.traveler, scene.things + [thing], water) else continue
  }

  scene
}

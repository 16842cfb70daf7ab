// Builds scenes and walks from text, for the other tests.
import ./chart
import ./desert { Desert }
import ./grid { Direction }
import ./scene { Scene }
import ./walk { Walk }

pub fn scene_of(picture: Str, water: Int = 20) -> Scene {
  chart.read_scene(picture, water) else panic("the chart is faulty")
}

pub fn route_of(letters: Str) -> List<Direction> {
  chart.read_route(letters) else panic("the route is faulty")
}

// A walk that has tried these steps, in a desert with this known route.
pub fn walk_of(start: Scene, known_route: Str, steps: Str) -> Walk {
  var walk = Walk(Desert(start, route_of(known_route)) else panic("that route doesn't arrive"))
  for direction in route_of(steps) { walk.step(direction) }
  walk
}

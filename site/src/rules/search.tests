import ./grid { Area, Cell }
import ./model { World }
import ./samples { Placing, route_of, scattered, scene_of }
import ./things { Kind, Thing }

expect shortest_route(scene_of("@ . . o #", water: 2)) == :route(route_of("EE"))
expect shortest_route(scene_of("@ . . o #", water: 1)) == :no_route
expect shortest_route(scene_of("@ . . o .")) == :no_route

test "the search counts on a well that it hasn't reached yet" {
  scene = scene_of(". w # . . . .\n@ . . . . o #", water: 1)
  expect shortest_route(scene) == :route(route_of("EEEE"))
}

test "a search that runs out of patience doesn't say that there's no route" {
  expect shortest_route(scene_of("@ . . o #"), patience: 1) == :gave_up
  expect shortest_route(scene_of("@ . . o #"), patience: 10) == :route(route_of("EE"))
}

fn can_arrive_within(scene: Scene, step_count: Int) -> Bool {
  if scene.outcome() == :arrived { return true }
  step_count > 0
    and Direction.all.any(
      way => scene.after(way) is some(next) and can_arrive_within(next, step_count - 1)
    )
}

type Position = Int where 0 <= it <= 3
type Sips = Int where 1 <= it <= 6

test "it agrees with trying every route" (extras: List<(Kind, Position, Position)>, water: Sips) {
  var scene = scene_of("@ . . .\n. . o .\n. . . #\n. . . .", water: water)
  for (kind, x, y) in extras {
    thing = Thing { kind, area: Area.at(Cell { x, y }), is_solid: kind == :rock }
    scene = Scene(scene.ground, scene.traveler, scene.things + [thing], water) else continue
  }

  if shortest_route(scene) is :route(route) {
    expect scene.after_route(route) is some(last) and last.outcome() == :arrived
    expect not can_arrive_within(scene, min(route.size - 1, 6))
  } else {
    expect not can_arrive_within(scene, 6)
  }
}

type Canteen = Int where 1 <= it <= 10

test "it agrees with the plain model, among long walls and wells" (
  oasis: Placing,
  others: [Placing; 6],
  water: Canteen,
) {
  scene = scattered([Placing { ..oasis, kind: :oasis, is_solid: false }] + others, water)
  match World.of(scene).fewest_steps() {
    some(fewest) => expect shortest_route(scene) is :route(route) and route.size == fewest
    none => expect shortest_route(scene) == :no_route
  }
}

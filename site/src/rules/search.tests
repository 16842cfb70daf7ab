import ./grid { Area, Cell }
import ./journey { levels }
import ./model { World }
import ./samples { Placing, route_of, scattered, scene_of }
import ./things { Kind, Thing }

expect shortest_route(scene_of("@ . . o #", water: 2)) == :route(route_of("EE"))
expect shortest_route(scene_of("@ . . o #", water: 1)) == :no_route
expect shortest_route(scene_of("@ . . o .")) == :no_route

test "the search counts on a well that it hasn't reached yet" {
  scene = scene_of(". w # . . . .\n@ . . . . o #", water: 1)
  expect shortest_route(scene) == :route(route_of("EEEE"))
}

test "a search that runs out of patience doesn't say that there's no route" {
  expect shortest_route(scene_of("@ . . o #"), patience: 1) == :gave_up
  expect shortest_route(scene_of("@ . . o #"), patience: 10) == :route(route_of("EE"))
}

fn can_arrive_within(scene: Scene, step_count: Int) -> Bool {
  if scene.outcome() == :arrived { return true }
  step_count > 0
    and Direction.all.any(
      way => scene.after(way) is some(next) and can_arrive_within(next, step_count - 1)
    )
}

type Position = Int where 0 <= it <= 3
type Sips = Int where 1 <= it <= 6

test "it agrees with trying every route" (extras: List<(Kind, Position, Position)>, water: Sips) {
  var scene = scene_of("@ . . .\n. . o .\n. . . #\n. . . .", water: water)
  for (kind, x, y) in extras {
    thing = Thing { kind, area: Area.at(Cell { x, y }), is_solid: kind == :rock }
    scene = Scene(scene.ground, scene.traveler, scene.things + [thing], water) else continue
  }

  if shortest_route(scene) is :route(route) {
    expect scene.after_route(route) is some(last) and last.outcome() == :arrived
    expect not can_arrive_within(scene, min(route.size - 1, 6))
  } else {
    expect not can_arrive_within(scene, 6)
  }
}

type Canteen = Int where 1 <= it <= 10

test "it agrees with the plain model, among long walls and wells" (
  oasis: Placing,
  others: [Placing; 6],
  water: Canteen,
) {
  scene = scattered([Placing { ..oasis, kind: :oasis, is_solid: false }] + others, water)
  finding = shortest_route(scene, patience: Int.max_value())
  match World.of(scene).fewest_steps() {
    some(fewest) => expect finding is :route(route) and route.size == fewest
    none => expect finding == :no_route
  }
}

test "several wells can outlast the search's usual patience" {
  set_time_limit(120s)
  well = Placing { kind: :well, x: 0, y: 0, length: 1, is_upright: false, is_solid: false }
  placings = [
    Placing { ..well, kind: :oasis },
    Placing { ..well, kind: :palm, x: 1, y: 4 },
    Placing { ..well, x: 3, y: 4 },
    Placing { ..well, y: 2 },
    Placing { ..well, x: 3, y: 3 },
    Placing { ..well, x: 2, y: 4, is_solid: true },
  ]
  scene = scattered(placings, 9)
  expect shortest_route(scene) == :gave_up
  expect shortest_route(scene, patience: Int.max_value()) == :no_route
}

// A search from later in a walk has no more water in any layout, so it meets only some of these.
test "a search never gives up on the journey, however the player has wandered" {
  set_time_limit(120s)
  start = levels[each(0..levels.size)].desert.start
  var seen = Set.of([layout(start)]), leads = Deque<Scene>()
  leads.push_back(start)
  while leads.pop_front() is some(scene) {
    for direction in Direction.all {
      next = scene.after(direction) else continue
      if not is_too_far(next) and seen.add(layout(next)) { leads.push_back(next) }
    }
  }

  expect seen.size < usual_patience
}

import ./journey { levels }
import ./model { World }
import ./samples { route_of, scene_of, walk_of }

test "a refused step costs nothing, and isn't recorded" {
  walk = walk_of(scene_of("@ . . o #", water: 5), "EE", "NWE")
  expect walk.steps == route_of("E") and walk.now().water == 4
}

test "rewinding gives back the water, and the mirages" {
  var walk = walk_of(scene_of("@ . . o #", water: 5), "EE", "EE")
  desert = walk.desert
  walk.rewind(1)
  expect walk.now().water == 4 and walk.now().solid_count(:oasis) == 0
  walk.rewind(0)
  expect walk.desert == desert and walk.steps.is_empty() and walk.scenes == [desert.start]
  expect walk.ahead == route_of("EE")
}

type Move = step(Direction) | undo | restart | redo

// The model is one list of steps and a count of those taken, and it replays them at every move.
test "stepping, undoing and redoing match a plain model" (number: u8, moves: List<Move>) {
  desert = levels[Int(number) % levels.size].desert
  var walk = Walk(desert), world = World.of(desert.start), route = List<Direction>(), taken = 0
  for move in moves {
    match move {
      :step(direction) => {
        walk.step(direction)
        if world.refusal(direction) is none {
          if route.get(taken) != direction { route = route[..taken] + [direction] }
          taken += 1
        }
      }
      :undo | :restart => {
        taken = if move == :undo { max(taken - 1, 0) } else { 0 }
        walk.rewind(taken)
      }
      :redo => {
        if walk.ahead.first() is some(next) { walk.step(next) }
        taken = min(taken + 1, route.size)
      }
    }

    world = World.of(desert.start)
    for direction in route[..taken] { world = world.after(direction) else panic("it's refused") }
    expect walk.steps == route[..taken] and walk.ahead == route[taken..]
    expect World.of(walk.now()) == world
  }
}

import ./grid { Direction }
import ./journey { levels }
import ./model { World }
import ./samples { route_of, scene_of, walk_of }

fn advice_after(steps: Str) -> (Int, List<Direction>) {
  hint = advise(walk_of(scene_of("@ . . o . #", water: 5), "EEE", steps))
  (hint.kept_steps, hint.rest.route)
}

expect advice_after("") == (0, route_of("EEE"))
expect advice_after("EW") == (2, route_of("EEE"))
expect advice_after("EWEW") == (3, route_of("EE"))
expect advice_after("EWEWE") == (3, route_of("EE"))

test "following a hint reaches the oasis, after any wandering" (number: u8, steps: [Direction; 6]) {
  var walk = Walk(levels[Int(number) % 12].desert)
  for direction in steps { walk.step(direction) }
  hint = advise(walk)
  walk.rewind(hint.kept_steps)
  for direction in hint.rest.route { walk.step(direction) }
  expect walk.now().outcome() == :arrived
}

test "a hint goes back no further than it has to, and then takes the shortest way" (
  number: u8,
  steps: [Direction; 12],
) {
  set_time_limit(120s)
  var walk = Walk(levels[Int(number) % levels.size].desert)
  for direction in steps { walk.step(direction) }
  hint = advise(walk)
  expect World.of(hint.rest.start).fewest_steps() == hint.rest.route.size
  for later in walk.scenes[hint.kept_steps + 1..] { expect World.of(later).fewest_steps() is none }
}

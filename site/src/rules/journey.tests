import ./model { World }
import ./search { shortest_route }

test "no desert has a shorter route than its own" {
  set_time_limit(120s)
  for level in levels {
    expect shortest_route(level.desert.start) is :route(route)
      and route.size == level.desert.route.size
  }
}

test "the plain model finds no shorter route either" {
  desert = levels[each(0..levels.size)].desert
  expect World.of(desert.start).fewest_steps() == desert.route.size
}

test "every desert has at least three sips to spare" {
  for level in levels {
    expect level.desert.start.after_route(level.desert.route) is some(last) and last.water >= 3
  }
}

expect Set.of(levels.map(level => level.title)).size == levels.size

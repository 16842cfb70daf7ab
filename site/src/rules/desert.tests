import ./samples { scene_of }

fn desert_with(water: Int, route: [Direction]) -> Desert? {
  Desert(scene_of("@ . . o #", water), route)
}

expect desert_with(2, [:east, :east]) is not none

test "a route is refused if it runs dry, stops short, leaves the ground or goes on too long" {
  expect desert_with(1, [:east, :east]) is none
  expect desert_with(9, [:east]) is none
  expect desert_with(9, []) is none
  expect desert_with(9, [:north, :east, :east]) is none
  expect desert_with(9, [:east, :east, :west]) is none
}

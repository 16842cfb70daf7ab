import ./samples { scene_of }

fn water_for(picture: Str) -> Int? { provision(scene_of(picture), 1000)?.start.water }

expect water_for("@ . . o . #") == 3 + spare_sips
expect water_for("@ . . o . .") is none

test "a well on the way leaves only the steps before it to pack for" {
  expect water_for(". . w # . . . .\n@ . . . . . o #") == 1 + spare_sips
}

test "a desert never gets more water than was searched with" {
  expect provision(scene_of("@ . . o . #", water: 6), 1000)?.start.water == 6
  expect provision(scene_of("@ . . o . #", water: 5), 1000)?.start.water == 5
  expect provision(scene_of("@ . . o . #", water: 3), 1000)?.start.water == 3
  expect provision(scene_of("@ . . o . #", water: 2), 1000) is none
}

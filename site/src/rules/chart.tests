test "a chart gives each thing its kind, its place and its size" {
  scene = read_scene("@ . - - - |\n# p w o . |", 9) else panic("it's valid")
  expect scene.ground == Area { left: 0, top: 0, right: 5, bottom: 1 }
  expect scene.traveler == Cell { x: 0, y: 0 } and scene.water == 9
  expect scene.things.map(thing => thing.kind) == [:wall, :wall, :rock, :palm, :well, :oasis]
  expect scene.things.map(thing => thing.is_solid) == [false, false, true, false, false, false]
  expect scene.things[0].area == Area { left: 2, top: 0, right: 4, bottom: 0 }
  expect scene.things[1].area == Area { left: 5, top: 0, right: 5, bottom: 1 }
  expect scene.things[5].area == Area { left: 3, top: 1, right: 3, bottom: 1 }
}

test "a faulty chart is refused" {
  expect read_scene(each("", ". . o", "@ . @", "@ . x", "@ . o\n. .", "@ o ."), 9) is none
}

expect read_scene("@ . o", -1) is none
expect read_route("NESW") == some([:north, :east, :south, :west])
expect read_route("NX") is none
expect write_route([:north, :east, :south, :west]) == "NESW"

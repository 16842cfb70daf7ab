import ./samples { route_of, scene_of, walk_of }

test "a refused step costs nothing, and isn't recorded" {
  walk = walk_of(scene_of("@ . . o #", water: 5), "EE", "NWE")
  expect walk.steps == route_of("E") and walk.now().water == 4
}

test "rewinding gives back the water, and the mirages" {
  var walk = walk_of(scene_of("@ . . o #", water: 5), "EE", "EE")
  walk.rewind(1)
  expect walk.now().water == 4 and walk.now().solid_count(:oasis) == 0
  walk.rewind(0)
  expect walk == Walk(walk.desert)
}

import ../rules/samples { scene_of, walk_of }

test "a free mirage keeps its distance in the middle of a step" {
  var walk = walk_of(scene_of("@ . o . #"), "EE", "")
  var motion = Motion.at_rest(walk)
  walk.step(:east)
  motion.follow(walk, 0.05)
  expect 0.6 < motion.traveler.x < 1.4
  expect (motion.poses[0].spot.x - motion.traveler.x).is_near(2.0, 1e-9)
}

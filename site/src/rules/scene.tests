import ./journey { levels }
import ./model { World }
import ./samples { Placing, route_of, scattered, scene_of }

fn walked(picture: Str, letters: Str, water: Int = 20) -> Scene {
  scene_of(picture, water).after_route(route_of(letters)) else panic("a step was refused")
}

fn columns(scene: Scene) -> List<Int> { scene.things.map(thing => thing.area.left) }

test "with nothing behind it, the oasis retreats past the edge and comes back" {
  expect columns(walked("@ . o .", "EEE")) == [5]
  expect columns(walked("@ . o .", "EEEWW")) == [3]
}

test "a rock stops the oasis, and getting beside it ends the walk" {
  expect walked("@ . . o . #", "EE").outcome() == :walking
  scene = walked("@ . . o . #", "EEE")
  expect columns(scene) == [4, 5] and scene.outcome() == :arrived
  expect scene.refusal(:west) == :walk_is_over
}

test "only the near end of a chain turns solid, and it's then a backstop for the rest" {
  scene = walked("@ . p p p #", "EW")
  expect columns(scene) == [2, 3, 4, 5]
  expect scene.things.map(thing => thing.is_solid) == [true, false, false, true]
}

test "a corner is beyond arm's reach" {
  expect walked("@ . . .\n. . o #", "E").solid_count(:oasis) == 0
  expect walked("@ . . .\n. . o #", "EE").outcome() == :arrived
}

test "the traveler can't leave the ground, or walk into anything solid" {
  scene = walked("@ . p #", "E")
  expect scene.refusal(:north) == :soft_sand
  expect scene.refusal(:east) == :in_the_way(:palm)
  expect scene.refusal(:west) is none
}

test "the last sip is enough, and one fewer isn't" {
  expect walked("@ . . o #", "EE", water: 2).outcome() == :arrived
  expect walked("@ . . o #", "E", water: 1).outcome() == :parched
  expect walked("@ . . o #", "E", water: 1).after(:east) is none
}

test "a well gives five sips, once, even if it's reached on the last one" {
  expect walked("@ . w #", "E", water: 1).water == 5
  expect walked("@ . w #", "EWE", water: 1).water == 3
  expect walked(". w #\n@ . .\n. w #", "E", water: 1).water == 10
}

// Tries all four steps from each scene on the way, so that refusals are compared too.
fn expect_the_model_to_agree(start: Scene, route: [Direction]) {
  var scene = start
  for taken in route {
    world = World.of(scene)
    for direction in Direction.all {
      (next, expected) = (scene.after(direction), world.after(direction))
      expect scene.refusal(direction) == world.refusal(direction)
      expect next.map(it => World.of(it)) == expected
      expect next?.outcome() == expected?.outcome()
    }

    scene = scene.after(taken) else continue
  }
}

test "steps among walls match a plain model" (placings: List<Placing>, route: List<Direction>) {
  walls = placings.map(placing => Placing { ..placing, kind: :wall })
  expect_the_model_to_agree(scattered(walls, water: 999), route)
}

type Sips = Int where 0 <= it <= 12

test "water, wells, refusals and arrival match a plain model" (
  placings: List<Placing>,
  water: Sips,
  route: List<Direction>,
) {
  expect_the_model_to_agree(scattered(placings, water), route)
}

test "each of the journey's routes matches a plain model" {
  for level in levels {
    expect_the_model_to_agree(level.desert.start, level.desert.route + [Direction.north])
  }
}

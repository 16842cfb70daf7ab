import ../rules/grid { Direction }
import ../rules/journey { levels }
import ../rules/walk { Walk }

test "every mirage stays on the screen, however far it drifts" (
  number: u8,
  route: List<Direction>,
) {
  var walk = Walk(levels[Int(number) % levels.size].desert)
  for direction in route { walk.step(direction) }
  camera = Camera.framing(walk.scenes)
  for screen in [Point { x: 390.0, y: 500.0 }, Point { x: 1280.0, y: 400.0 }] {
    for thing in walk.now().things {
      half = size_of(thing.area) / 2.0
      first = camera.to_screen(middle_of(thing.area) - half, screen)
      last = camera.to_screen(middle_of(thing.area) + half, screen)
      expect 0.0 < first.x < last.x < screen.x and 0.0 < first.y < last.y < screen.y
    }
  }
}

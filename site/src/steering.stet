// Turns clicks and swipes on the desert into steps.
import extra/gestures
import ./art/brush { Point }
import ./art/camera { Camera, cell_depth, spot_of }
import ./game
import ./presses { Gesture }
import ./rules/grid { Direction }

const shortest_swipe = 24.0

var pointers = gestures.Pointers.new()
var swipe = Point {}

// The step that a click would take, while a mouse is over the desert.
pub var aim: Direction? = none

// After a step, the mouse has to move again before it shows a forecast. So one that's been left
// over the desert doesn't distract someone who plays with the keys.
task forget_aim {
  restart on game.walk

  @aim = none
}

pub fn press(event: PointerEvent) {
  if event.button != 0 { return }
  @pointers.press(event)
  @swipe = Point {}
}

pub fn slide(event: PointerEvent, camera: Camera) {
  if @pointers.move(event) is some(moved) { @swipe += Point { x: moved.dx, y: moved.dy } }
  @aim = if @pointers.count() == 0 and not event.touch { toward(event, camera) } else { none }
}

pub fn lift(event: PointerEvent, camera: Camera) {
  is_last_pointer = @pointers.count() == 1
  (gesture, wanted) = if @pointers.lift(event) {
    (Gesture.tap(event.touch), toward(event, camera))
  } else {
    (Gesture.swipe(event.touch), heading(@swipe, shortest_swipe))
  }

  if is_last_pointer and presses.counts(gesture) and wanted is some(direction) {
    game.step(direction)
  }
}

pub fn cancel(event: PointerEvent) { @pointers.cancel(event) }
pub fn leave() { @aim = none }

fn toward(event: PointerEvent, camera: Camera) -> Direction? {
  screen = Point { x: event.width, y: event.height }
  traveler = camera.to_screen(spot_of(game.walk.now().traveler), screen)
  offset = Point { x: event.x - traveler.x, y: (event.y - traveler.y) / cell_depth }
  heading(offset, camera.zoom(screen) / 2.0)
}

// The way that an offset mostly points, or none if it's too short to count.
fn heading(offset: Point, shortest: F64) -> Direction? {
  if max(offset.x.abs(), offset.y.abs()) < shortest { return none }
  Direction.all.max_by(way => offset.x * F64(way.dx) + offset.y * F64(way.dy))
}

// The canvas that the game is played on.
import browser
import extra/gestures
import ./art/brush { Point }
import ./art/camera { cell_depth, spot_of }
import ./art/guides
import ./art/light { light_at }
import ./art/mirage { Sprites }
import ./art/motion { Motion }
import ./art/picture
import ./game
import ./graphics
import ./presses
import ./rules/grid { Direction }
import ./rules/words
import ./scout

// The desert that the latest frame showed, and where everything was in it.
var shown = game.walk.desert
var motion = Motion.at_rest(game.walk)

var sprites = Sprites()

task forget_sprites {
  restart on graphics.restorations

  @sprites = Sprites()
}

const shortest_swipe = 24.0

var pointers = gestures.Pointers.new()
var swipe = Point {}

// The step that a click would take, while a mouse is over the desert.
var aim: Direction? = none

// After a step, the mouse has to move again before it shows a forecast. So one that's been left
// over the desert doesn't distract someone who plays with the keys.
task forget_aim {
  restart on game.walk

  @aim = none
}

fn press(event: PointerEvent) {
  if event.button != 0 { return }
  @pointers.press(event)
  @swipe = Point {}
}

fn slide(event: PointerEvent) {
  if @pointers.move(event) is some(moved) { @swipe += Point { x: moved.dx, y: moved.dy } }
  @aim = if @pointers.count() == 0 and not event.touch { toward(event) } else { none }
}

fn lift(event: PointerEvent) {
  is_last_pointer = @pointers.count() == 1
  is_tap = @pointers.lift(event)
  if (is_tap and presses.is_left_over) or (event.touch and presses.has_had_two_fingers) { return }
  wanted = if is_tap { toward(event) } else { heading(@swipe, shortest_swipe) }
  if is_last_pointer and wanted is some(direction) { game.step(direction) }
}

fn toward(event: PointerEvent) -> Direction? {
  screen = Point { x: event.width, y: event.height }
  traveler = @motion.camera.to_screen(spot_of(game.walk.now().traveler), screen)
  offset = Point { x: event.x - traveler.x, y: (event.y - traveler.y) / cell_depth }
  heading(offset, @motion.camera.zoom(screen) / 2.0)
}

// The way that an offset mostly points, or none if it's too short to count.
fn heading(offset: Point, shortest: F64) -> Direction? {
  if max(offset.x.abs(), offset.y.abs()) < shortest { return none }
  Direction.all.max_by(way => offset.x * F64(way.dx) + offset.y * F64(way.dy))
}

pub view Stage() {
  <div class="stage">
    <canvas
      id="desert"
      role="img"
      aria-label={words.survey(game.walk.now())}
      on.mount={await animate(element)}
      on.pointerdown={press(event)}
      on.pointermove={slide(event)}
      on.pointerup={lift(event)}
      on.pointercancel={@pointers.cancel(event)}
      on.pointerleave={@aim = none}
    ></canvas>
  </div>
}

fn animate(canvas: HTMLCanvasElement) {
  pen = canvas.get_context("2d") else return
  var last_frame = await Window.next_frame()
  loop {
    now = await Window.next_frame()
    catch_up((now - last_frame) / 1000.0)
    last_frame = now
    picture.draw(pen, edit @sprites, game.walk, @motion, light_at(game.level.hour))
    if @aim is some(direction) and not game.is_watching {
      guides.draw_forecast(pen, game.walk.now(), direction)
    }

    if scout.next_step is some(direction) { guides.draw_hint(pen, game.walk.now(), direction) }
  }
}

fn catch_up(seconds: F64) {
  if @shown != game.walk.desert or Window.matches_media("(prefers-reduced-motion: reduce)") {
    @shown = game.walk.desert
    @motion = Motion.at_rest(game.walk)
  } else {
    @motion.follow(game.walk, seconds)
  }
}

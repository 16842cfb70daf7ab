// The canvas that the game is played on.
import browser
import ./art/guides
import ./art/light { light_at }
import ./art/motion { Motion }
import ./art/picture
import ./game
import ./graphics
import ./rules/words
import ./scout
import ./steering

// The desert that the latest frame showed, and where everything was in it.
var shown = game.walk.desert
var motion = Motion.at_rest(game.walk)

pub view Stage() {
  <div class="stage">
    <canvas
      id="desert"
      role="img"
      aria-label={words.survey(game.walk.now())}
      on.mount={await animate(element)}
      on.pointerdown={steering.press(event)}
      on.pointermove={steering.slide(event, @motion.camera)}
      on.pointerup={steering.lift(event, @motion.camera)}
      on.pointercancel={steering.cancel(event)}
      on.pointerleave={steering.leave()}
    ></canvas>
  </div>
}

fn animate(canvas: HTMLCanvasElement) {
  pen = canvas.get_context("2d") else return
  var last_frame = await Window.next_frame()
  loop {
    now = await Window.next_frame()
    catch_up((now - last_frame) / 1000.0)
    last_frame = now
    light = light_at(game.level.hour)
    graphics.with_sprites(sprites => picture.draw(pen, edit sprites, game.walk, @motion, light))
    if steering.aim is some(direction) and not game.is_watching {
      guides.draw_forecast(pen, game.walk.now(), direction)
    }

    if scout.next_step is some(direction) { guides.draw_hint(pen, game.walk.now(), direction) }
  }
}

fn catch_up(seconds: F64) {
  if @shown != game.walk.desert or Window.matches_media("(prefers-reduced-motion: reduce)") {
    @shown = game.walk.desert
    @motion = Motion.at_rest(game.walk)
  } else {
    @motion.follow(game.walk, seconds)
  }
}

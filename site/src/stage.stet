// The canvas that the game is played on.
import browser
import ./art/light { light_at }
import ./art/mirage { Sprites }
import ./art/motion { Motion }
import ./art/picture
import ./game
import ./rules/words

// The desert that the latest frame showed, and where everything was in it.
var shown = game.walk.desert
var motion = Motion.at_rest(game.walk)

pub view Stage() {
  <div class="stage">
    <canvas
      id="desert"
      role="img"
      aria-label={words.survey(game.walk.now())}
      on.mount={await animate(element)}
    ></canvas>
  </div>
}

fn animate(canvas: HTMLCanvasElement) {
  pen = canvas.get_context("2d") else return
  var sprites = Sprites()
  var last_frame = await Window.next_frame()
  loop {
    now = await Window.next_frame()
    catch_up((now - last_frame) / 1000.0)
    last_frame = now
    picture.draw(pen, edit sprites, game.walk, @motion, light_at(game.level.hour))
  }
}

fn catch_up(seconds: F64) {
  if @shown != game.walk.desert or Window.matches_media("(prefers-reduced-motion: reduce)") {
    @shown = game.walk.desert
    @motion = Motion.at_rest(game.walk)
  } else {
    @motion.follow(game.walk, seconds)
  }
}

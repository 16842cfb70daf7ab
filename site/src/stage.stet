// The canvas that the game is played on.
import browser
import ./art/light { light_at }
import ./art/mirage { Sprites }
import ./art/picture
import ./game
import ./rules/words

pub view Stage() {
  <div class="stage">
    <canvas
      id="desert"
      role="img"
      aria-label={words.survey(game.walk.now())}
      on.mount={await animate(element)}
    ></canvas>
  </div>
}

fn animate(canvas: HTMLCanvasElement) {
  pen = canvas.get_context("2d") else return
  var sprites = Sprites()
  loop {
    now = await Window.next_frame()
    picture.draw(pen, edit sprites, game.walk.now(), light_at(game.level.hour), now / 1000.0)
  }
}

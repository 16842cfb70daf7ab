// A small, still picture of a scene.
import browser
import ./art/light { light_at }
import ./art/mirage { Sprites }
import ./art/picture
import ./graphics
import ./rules/journey { Hour }
import ./rules/scene { Scene }
import ./rules/words

var sprites = Sprites()

task forget_sprites {
  restart on graphics.restorations

  @sprites = Sprites()
}

pub view Miniature(scene: Scene, hour: Hour) {
  <div class="miniature">
    <canvas
      aria-hidden="true"
      key={(words.survey(scene), graphics.restorations)}
      on.mount={keep_painted(element, scene, hour)}
    ></canvas>
  </div>
}

fn keep_painted(canvas: HTMLCanvasElement, scene: Scene, hour: Hour) {
  ResizeObserver(_ => paint(canvas, scene, hour)).observe(canvas)
}

fn paint(canvas: HTMLCanvasElement, scene: Scene, hour: Hour) {
  pen = canvas.get_context("2d") else return
  picture.draw_still(pen, edit @sprites, scene, light_at(hour))
}

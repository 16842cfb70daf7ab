// The canvas that the game is played on.
import browser
import ./art/brush { Point }
import ./art/camera { Camera }
import ./art/ground
import ./art/light { light_at }
import ./rules/journey { levels }

pub view Stage() {
  <div class="stage">
    <canvas
      id="desert"
      role="img"
      aria-label="The desert"
      on.mount={await animate(element)}
    ></canvas>
  </div>
}

fn animate(canvas: HTMLCanvasElement) {
  pen = canvas.get_context("2d") else return
  scene = levels[0].desert.start
  camera = Camera.framing([scene])
  loop {
    _ = await Window.next_frame()
    screen = brush.begin_frame(pen)
    brush.at(pen, camera.to_screen(Point {}, screen), () => {
      pen.scale(camera.zoom(screen), camera.zoom(screen))
      ground.draw_ground(pen, scene.ground, light_at(:dawn))
    })
  }
}

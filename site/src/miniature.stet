// A small, still picture of a scene.
import ./art/brush { Pen }
import ./art/light { light_at }
import ./art/picture
import ./graphics { StillCanvas }
import ./rules/journey { Hour }
import ./rules/scene { Scene }

pub view Miniature(scene: Scene, hour: Hour) {
  <div class="miniature">
    // The key is all that the picture shows. That leaves out the water, which the easel may change.
    <StillCanvas
      key={(scene.ground, scene.traveler, copy scene.things)}
      on.paint={paint(value, scene, hour)}
    />
  </div>
}

fn paint(pen: Pen, scene: Scene, hour: Hour) {
  graphics.with_sprites(sprites => picture.draw_still(pen, edit sprites, scene, light_at(hour)))
}

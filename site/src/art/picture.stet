// Puts one frame of the game together.
import browser
import math { pi }
import ../rules/scene { Scene }
import ../rules/things { Thing }
import ../rules/walk { Walk }
import ./brush { Pen, Point, at, begin_frame, glow, slab }
import ./camera { Camera, size_of }
import ./effects
import ./figures { draw_figure }
import ./ground { draw_ground, fill_plates, mark_dunes }
import ./light { Light }
import ./mirage { Sprites, draw_haze, draw_mirage }
import ./motion { Motion, Pose, eased }
import ./traveler { draw_traveler }

// This leaves the pen measuring in cells, so that more can be drawn on top.
pub fn draw(pen: Pen, edit sprites: Sprites, walk: Walk, motion: Motion, light: Light) {
  scene = walk.now()
  look_through(pen, motion.camera, begin_frame(pen))
  mark_dunes(pen, scene, light)
  draw_ground(pen, scene.ground, light)
  glow(pen, light.far_sand, motion.traveler.x, motion.traveler.y, 1.6)
  if scene.outcome() == :arrived {
    effects.draw_bloom(pen, scene, motion.since_step, motion.time)
  }

  effects.draw_footprints(pen, walk)
  draw_bases(pen, scene, motion)
  draw_standing(pen, edit sprites, scene, motion, () => draw_walker(pen, walk, motion))
  draw_overhead(pen, walk, motion)
}

// One scene on plain sand, with no story of how it came about.
pub fn draw_still(pen: Pen, edit sprites: Sprites, scene: Scene, light: Light) {
  screen = begin_frame(pen)
  slab(pen, light.near_sand, 0.0, 0.0, screen.x, screen.y)
  pen.image_smoothing_quality = :high
  motion = Motion.still(scene)
  look_through(pen, motion.camera, screen)
  draw_ground(pen, scene.ground, light)
  draw_bases(pen, scene, motion)
  draw_standing(pen, edit sprites, scene, motion, () => draw_traveler(pen, 1.0, 0.0, 0.0))
}

fn look_through(pen: Pen, camera: Camera, screen: Point) {
  origin = camera.to_screen(Point {}, screen)
  pen.translate(origin.x, origin.y)
  pen.scale(camera.zoom(screen), camera.zoom(screen))
}

// Nearer things hide farther ones, so they're drawn from north to south.
fn draw_standing(pen: Pen, edit sprites: Sprites, scene: Scene, motion: Motion, traveler: fn()) {
  figures = List
    .filled_by(motion.poses.size, i => (scene.things[i], motion.poses[i]))
    .sorted_by(((_, pose)) => pose.spot.y)
  behind = figures.count(((_, pose)) => pose.spot.y <= motion.traveler.y)
  for (thing, pose) in figures[..behind] { draw_thing(pen, edit sprites, thing, pose, motion.time) }
  at(pen, motion.traveler, traveler)
  for (thing, pose) in figures[behind..] { draw_thing(pen, edit sprites, thing, pose, motion.time) }
}

// A solid thing stands on dark clay, and a mirage on haze.
fn draw_bases(pen: Pen, scene: Scene, motion: Motion) {
  for i, thing in scene.things {
    pose = motion.poses[i]
    if thing.is_solid {
      fill_plates(pen, thing.area, "rgb(30 8 35 / {0.28 * pose.solidity})")
    }

    at(pen, pose.spot, () => {
      if thing.kind == :oasis { glow(pen, "#b8f6ff", 0.0, 0.0, 1.1) }
      pen.global_alpha = 1.0 - pose.solidity
      draw_haze(pen, size_of(thing.area), motion.time)
    })
  }
}

fn draw_thing(pen: Pen, edit sprites: Sprites, thing: Thing, pose: Pose, time: F64) {
  at(pen, pose.spot, () => {
    pen.global_alpha = 0.85 * (1.0 - pose.solidity)
    if pose.solidity < 0.99 { draw_mirage(pen, edit sprites, thing, time + pose.spot.x) }
    pen.global_alpha = pose.solidity
    if pose.solidity > 0.01 { draw_figure(pen, thing.kind, size_of(thing.area), time) }
  })
}

fn draw_walker(pen: Pen, walk: Walk, motion: Motion) {
  facing = F64(walk.steps.last_where(step => step.dx != 0)?.dx else 1)
  stride = (pi * min(motion.since_step / 0.22, 1.0)).sin()
  if walk.now().outcome() == :parched {
    slump = eased(3.0 * motion.since_step)
    pen.transform(1, 0, -0.25 * slump * facing, 1.0 - 0.25 * slump, 0, 0.06 * slump)
  }

  draw_traveler(pen, facing, stride, motion.time)
}

fn draw_overhead(pen: Pen, walk: Walk, motion: Motion) {
  direction = walk.steps.last() else return
  age = motion.since_step
  for thing in walk.just(:blocked) { effects.draw_knock(pen, thing.area, direction, age) }
  for thing in walk.just(:turned_solid) { effects.draw_flash(pen, thing, age) }
  if walk.now().outcome() == :parched {
    effects.draw_vultures(pen, motion.traveler, age, motion.time)
  }
}

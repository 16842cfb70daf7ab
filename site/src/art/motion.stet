// Where things are in the picture, which glides after where the rules have put them. Nothing waits
// for it, so quick steps and undos never queue up.
import ../rules/scene { Scene }
import ../rules/walk { Walk }
import ./brush { Point }
import ./camera { Camera, middle_of, spot_of }

// `solidity` runs from 0 for a mirage to 1 for a solid thing.
pub data Pose { spot: Point, solidity: F64 }

// Times are in seconds.
pub data Motion {
  camera: Camera,
  traveler: Point,
  poses: List<Pose>,
  step_count: Int = 0,
  since_step: F64 = 60.0,
  time: F64 = 0.0,
}

pub fn Motion.still(scene: Scene) -> Motion {
  poses = scene.things.map(thing => {
    Pose { spot: middle_of(thing.area), solidity: if thing.is_solid { 1.0 } else { 0.0 } }
  })

  Motion { camera: Camera.framing([scene]), traveler: spot_of(scene.traveler), poses }
}

pub fn Motion.at_rest(walk: Walk) -> Motion {
  camera = Camera.framing(walk.scenes)
  Motion { ..Motion.still(walk.now()), camera, step_count: walk.steps.size }
}

pub fn Motion.follow(edit self, walk: Walk, seconds: F64) {
  goal = Motion.at_rest(walk)
  if goal.step_count > @step_count { @since_step = 0.0 }
  if goal.step_count < @step_count { @since_step = goal.since_step }
  @step_count = goal.step_count
  @since_step += seconds
  @time += seconds

  // The traveler and the mirages glide at one rate, so they keep their distance in every frame.
  glide = eased(16.0 * seconds)
  @traveler += (goal.traveler - @traveler) * glide
  for i, wanted in goal.poses {
    edit pose = @poses[i]
    pose.spot += (wanted.spot - pose.spot) * glide
    pose.solidity += (wanted.solidity - pose.solidity) * eased(7.0 * seconds)
  }

  @camera.middle += (goal.camera.middle - @camera.middle) * eased(6.0 * seconds)
  @camera.size += (goal.camera.size - @camera.size) * eased(6.0 * seconds)
}

// Rises from 0, quickly at first, toward 1.
pub fn eased(amount: F64) -> F64 { 1.0 - (-max(amount, 0.0)).exp() }

// Advice for a player who's stuck.
import ./desert { Desert }
import ./search { is_hopeless, shortest_route }
import ./walk { Walk }

// The player should keep this many of their steps, and then follow the route of `rest`. That's a
// Desert, so its route is sure to reach the oasis. A hint `is_sure` if it knows that no more steps
// could have been kept.
pub data Hint { kept_steps: Int, rest: Desert, is_sure: Bool }

// Keeps as many steps as it can.
pub fn advise(walk: Walk) -> Hint {
  // A hint starts from somewhere that the player has really been, with the water that they had.
  claim 0 <= result.kept_steps <= walk.steps.size
  claim result.rest.start == walk.scenes[result.kept_steps]
  claim if result.kept_steps == 0 {
    result.rest == walk.desert
  } else {
    result.rest.has_no_shorter_route()
  }

  // It never takes back a step from which the oasis can be reached, unless the search gave up.
  claim every later in result.kept_steps + 1..walk.scenes.size {
    is_hopeless(walk.scenes[later]) or shortest_route(walk.scenes[later]) == :gave_up
  }

  // A player is only ever sent back without a warning from a real dead end.
  claim if result.is_sure {
    every later in result.kept_steps + 1..walk.scenes.size { is_hopeless(walk.scenes[later]) }
  } else {
    any later in result.kept_steps + 1..walk.scenes.size {
      shortest_route(walk.scenes[later]) == :gave_up
    }
  }

  var is_sure = true
  for kept_steps in reverse 1..=walk.steps.size {
    scene = walk.scenes[kept_steps]
    match shortest_route(scene) {
      :route(route) => {
        rest = Desert(scene, route) else panic("the search is faulty")
        return Hint { kept_steps, rest, is_sure }
      }
      :no_route => continue
      :gave_up => is_sure = false
    }
  }

  Hint { kept_steps: 0, rest: walk.desert, is_sure }
}

// A walk as it's kept in the browser. Only its steps are kept, and the scenes are worked out again.
import json { Json }
import ./desert { Desert }
import ./grid { Direction }
import ./scene { arrives, stepped_through }
import ./walk { Walk, a_walk_is_a_route }

pub data KeptWalk { steps: List<Direction>, ahead: List<Direction>, changed_at: Moment }
KeptWalk is Json { is_saved = true }

// A walk that has arrived is kept as it will resume. So the map can tell that it's finished without
// searching for its desert.
pub fn KeptWalk.of(walk: Walk, changed_at: Moment) -> KeptWalk {
  claim result.steps + result.ahead == walk.steps + walk.ahead
  claim result.steps.size == if walk.now().outcome() == :arrived { 0 } else { walk.steps.size }

  if walk.now().outcome() == :arrived {
    return KeptWalk { steps: [], ahead: walk.steps + walk.ahead, changed_at }
  }

  KeptWalk { steps: walk.steps, ahead: walk.ahead, changed_at }
}

// It's none if the rules refuse any of the steps, even one that lies ahead.
pub fn KeptWalk.resumed(self, desert: Desert) -> Walk? {
  claim (result is none) == (stepped_through(desert.start, @steps + @ahead) is none)
  claim if result is some(walk) {
    walk.desert == desert
      and walk.steps + walk.ahead == @steps + @ahead
      and walk.steps.size == if arrives(desert.start, @steps) { 0 } else { @steps.size }
  }

  var walk = try Walk.facing(desert, @steps + @ahead)
  for i, direction in @steps {
    invariant walk.desert == desert
      and walk.steps == @steps[..i]
      and walk.ahead == @steps[i..] + @ahead

    walk.step(direction)
  }

  proof a_walk_is_a_route(walk, 0, [])
  if walk.now().outcome() == :arrived { walk.rewind(0) }
  walk
}

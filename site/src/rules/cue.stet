// Which sound goes with a step.
import ./walk { Walk }

pub type Cue = footfall | knock | solid | drink | arrival | thirst | refusal

// The most important thing that the latest step did.
pub fn cue_for(walk: Walk) -> Cue {
  solid = walk.just(:turned_solid)
  match walk.now().outcome() {
    :arrived => :arrival
    :parched => :thirst
    :walking if solid.any(thing => thing.kind == :well) => :drink
    :walking if not solid.is_empty() => :solid
    :walking => if walk.just(:blocked).is_empty() { :footfall } else { :knock }
  }
}

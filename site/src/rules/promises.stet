// What a player can count on, played out one step at a time as the page does it. The page never
// calls any of this. It's here so that its claims are proved.
import ./desert { Desert }
import ./grid { Direction }
import ./hint { advise }
import ./logbook { stars_for }
import ./scene { arrives, stepped_through }
import ./visit { Visit }
import ./walk { Walk }

// A player who takes a desert's known route has no step refused, and ends at the oasis.
pub fn walk_the_known_route(desert: Desert) -> Walk {
  claim result.steps == desert.route and result.now().outcome() == :arrived

  var walk = Walk(desert)
  follow(edit walk, desert.route)
  walk
}

// However lost they are, a player who does as a hint says ends at the oasis of the same desert.
pub fn take_a_hint(edit walk: Walk) {
  claim walk.now().outcome() == :arrived and walk.desert == old walk.desert

  hint = advise(walk)
  walk.rewind(hint.kept_steps)
  follow(edit walk, hint.rest.route)
}

// Off the journey, nobody can cross the same desert in fewer steps than a walk with three stars.
pub proof fn three_stars_are_never_beaten(visit: Visit, rival: Walk) {
  require visit.place is not :journey(_)
  require stars_for(visit.walk.steps.size, visit.walk.desert) == 3
  require rival.desert == visit.walk.desert, rival.now().outcome() == :arrived
  claim rival.steps.size >= visit.walk.steps.size

  a_walk_is_a_route(rival, 0)
}

proof fn a_walk_is_a_route(walk: Walk, from: Int) {
  require 0 <= from <= walk.steps.size
  decreases walk.steps.size - from
  claim stepped_through(walk.scenes[from], walk.steps[from..]) == walk.now()

  if from < walk.steps.size { a_walk_is_a_route(walk, from + 1) }
}

fn follow(edit walk: Walk, route: [Direction]) {
  proved require stepped_through(walk.now(), route) is not none
  claim stepped_through(old walk.now(), route) == walk.now()
  claim walk.steps == old walk.steps + route and walk.desert == old walk.desert

  for direction in route { walk.step(direction) }
}

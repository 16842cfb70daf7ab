// What a player can count on, played out one step at a time as the page does it. The page never
// calls these functions. They're here so that their claims are proved.
import ./desert { Desert }
import ./grid { Direction }
import ./hint { advise }
import ./scene { stepped_through }
import ./walk { Walk }

// A player who takes a desert's known route has no step refused, and ends at the oasis.
pub fn walk_the_known_route(desert: Desert) -> Walk {
  claim result.steps == desert.route and result.now().outcome() == :arrived

  var walk = Walk(desert)
  follow(edit walk, desert.route)
  walk
}

// However lost they are, a player who does as a hint says ends at the oasis of the same desert.
pub fn take_a_hint(edit walk: Walk) {
  claim walk.now().outcome() == :arrived and walk.desert == old walk.desert

  hint = advise(walk)
  walk.rewind(hint.kept_steps)
  follow(edit walk, hint.rest.route)
}

fn follow(edit walk: Walk, route: [Direction]) {
  proved require stepped_through(walk.now(), route) is not none
  claim stepped_through(old walk.now(), route) == walk.now()
  claim walk.steps == old walk.steps + route and walk.desert == old walk.desert

  for direction in route { walk.step(direction) }
}

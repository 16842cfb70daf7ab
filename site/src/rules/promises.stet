// What a player can count on, played out one step at a time as the page does it. The page never
// calls any of this. It's here so that its claims are proved.
import json
import ./chart
import ./desert { Desert }
import ./grid { Direction }
import ./hint { advise }
import ./kept { KeptWalk }
import ./logbook { stars_for }
import ./place { Place }
import ./scene { arrives, stepped_through }
import ./visit { Visit }
import ./walk { Walk, a_walk_is_a_route }

// A player who takes a desert's known route has no step refused, and ends at the oasis.
pub fn walk_the_known_route(desert: Desert) -> Walk {
  claim result.steps == desert.route and result.now().outcome() == :arrived

  var walk = Walk(desert)
  follow(edit walk, desert.route)
  walk
}

// However lost they are, a player who does as a hint says ends at the oasis of the same desert.
pub fn take_a_hint(edit walk: Walk) {
  claim walk.now().outcome() == :arrived and walk.desert == old walk.desert

  hint = advise(walk)
  walk.rewind(hint.kept_steps)
  follow(edit walk, hint.rest.route)
}

// A walk that's left comes back from its saved text with the very same scenes and steps ahead. One
// that had arrived comes back at its start, with all of its steps ahead.
pub fn leave_and_come_back(walk: Walk, now: Moment) -> Walk? {
  claim result is some(back)
    and back.desert == walk.desert
    and if walk.now().outcome() == :arrived {
      back.steps.is_empty() and back.ahead == walk.steps
    } else {
      back.steps == walk.steps and back.ahead == walk.ahead and back.now() == walk.now()
    }

  proof a_walk_is_a_route(walk, 0, walk.ahead)
  proof a_walk_is_a_route(walk, 0, [])
  kept = try json.try_decode<KeptWalk>(json.encode(KeptWalk.of(walk, now)))
  back = try kept.resumed(walk.desert)
  proof a_walk_is_a_route(back, 0, [])
  back
}

// The letters of any walk that has arrived can be watched, and they show that very walk.
pub fn send_a_walk(visit: Visit) -> Visit? {
  require visit.walk.now().outcome() == :arrived
  claim result is some(watched) and watched.walk.ahead == visit.walk.steps

  proof a_walk_is_a_route(visit.walk, 0, [])
  visit.afresh().watching(chart.write_route(visit.walk.steps))
}

// Off the journey, nobody can cross the same desert in fewer steps than a walk with three stars.
pub proof fn three_stars_are_never_beaten(visit: Visit, rival: Walk) {
  require visit.place is not :journey(_)
  require stars_for(visit.walk.steps.size, visit.walk.desert) == 3
  require rival.desert == visit.walk.desert, rival.now().outcome() == :arrived
  claim rival.steps.size >= visit.walk.steps.size

  a_walk_is_a_route(rival, 0, [])
}

// Whoever opens a drawing's link that ends in a number starts with exactly that many sips.
pub fn open_a_numbered_link(letters: Str, sips: Int) -> Visit? {
  require not letters.has('-')
  claim if result is some(visit) { visit.walk.now().water == sips }

  Visit.at(try Place.named("drawn-{letters}-{sips}"))
}

fn follow(edit walk: Walk, route: [Direction]) {
  proved require stepped_through(walk.now(), route) is not none
  claim stepped_through(old walk.now(), route) == walk.now()
  claim walk.steps == old walk.steps + route and walk.desert == old walk.desert

  for i, direction in route {
    invariant walk.steps == old walk.steps + route[..i] and walk.desert == old walk.desert
    invariant stepped_through(walk.now(), route[i..]) == stepped_through(old walk.now(), route)

    walk.step(direction)
  }
}

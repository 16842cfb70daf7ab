// A breadth-first search for the shortest route to the oasis.
import ./grid { Area, Cell, Direction }
import ./scene { Scene, arrives, drawn_wells, sips_in_a_well, stepped_through }
import ./things { Thing }

part proofs/breadth_first
part proofs/short_cuts

// A step that the search has tried. `previous` is the position in the trail of the step before it.
type Footprint { direction: Direction, previous: Size? }
type Lead { scene: Scene, footprint: Size? }

pub type Finding = route(List<Direction>) | no_route | gave_up

// A browser gets through this many scenes in under a second.
const usual_patience = 50_000

// Gives up once it has looked onward from `patience` scenes.
pub fn shortest_route(start: Scene, patience: Int = usual_patience) -> Finding {
  claim if result is :route(route) { arrives(start, route) and takes_at_least(start, route.size) }
  claim if result == :no_route { is_hopeless(start) }

  var leads = Deque<Lead>(), trail = List<Footprint>(), seen = Set.of([layout(start)])
  leads.push_back(Lead { scene: start, footprint: none })

  // Every scene that has been queued, in order.
  spec var found: [Scene] = [start]
  for done in 0..patience {
    invariant is_trail(start, found, trail) and is_seen(start, found, seen.keys())
    invariant is_queue(found, done, leads.items())
    invariant is_in_order(found) and if done < found.size { is_within_a_step(found, done) }
    invariant every j in 0..done { is_explored(found, found[j]) }

    lead = leads.pop_front() else {
      proof nothing_is_left(found)
      return :no_route
    }

    if lead.scene.outcome() == :arrived {
      route = route_to(lead.footprint, trail, proof_only(found))
      proof the_first_is_shortest(found, done, route)
      return :route(route)
    }

    for tried, direction in Direction.all {
      invariant is_trail(start, found, trail) and is_seen(start, found, seen.keys())
      invariant is_queue(found, done + 1, leads.items()) and found[done] == lead.scene
      invariant is_in_order(found) and is_within_a_step(found, done)
      invariant every j in 0..done { is_explored(found, found[j]) }
      invariant every way in Direction.all[..tried] { is_followed(found, lead.scene, way) }

      next = lead.scene.after(direction) else continue
      if is_too_far(next) { continue }
      spec keys = seen.keys()
      proof a_step_keeps_the_pieces(lead.scene, direction, next)
      if not seen.add(layout(next)) {
        proof was_found_before(start, found, keys, done, direction, next)
        continue
      }

      spec found = found + [next]
      leads.push_back(Lead { scene: next, footprint: trail.size })
      trail.push(Footprint { direction, previous: lead.footprint })
    }
  }

  :gave_up
}

// No route of fewer steps reaches the oasis, with this much water or with less.
pub spec fn takes_at_least(start: Scene, step_count: Int) -> Bool {
  every poorer: Scene {
    every route: List<Direction> {
      if is_no_better(poorer, start) and arrives(poorer, route) { route.size >= step_count }
    }
  }
}

pub spec fn is_hopeless(start: Scene) -> Bool {
  every route: List<Direction> { not arrives(start, route) }
}

spec fn is_no_better(poorer: Scene, scene: Scene) -> Bool {
  poorer.ground == scene.ground
    and poorer.traveler == scene.traveler
    and poorer.things == scene.things
    and poorer.water <= scene.water
}

fn route_to(last: Size?, trail: [Footprint], found: ProofOnly<List<Scene>>) -> List<Direction> {
  proved require found.size > 0 and is_trail(found[0], found, trail) and position(last) < found.size
  claim stepped_through(found[0], result) == found[position(last)]

  var route = List<Direction>(), footprint = last
  while footprint is some(at) {
    invariant stepped_through(found[position(footprint)], route.reversed()) == found[position(last)]

    route.push(trail[at].direction)
    footprint = trail[at].previous
  }

  route.reversed()
}

// Water is left out. Two routes to one layout have drawn the same wells, so the shorter, which is
// found first, has more left.
fn layout(scene: Scene) -> Text {
  claim result.bytes == spelled(scene)

  var text = "{scene.traveler.x},{scene.traveler.y}"
  for at, thing in scene.things {
    invariant text.bytes == spelled_cell(scene.traveler) + spelled_things(scene.things[..at])

    text.add("{if thing.is_solid { "!" } else { "?" }}{thing.area.left},{thing.area.top}")
  }

  text
}

// A step brings the oasis at most one cell nearer, so this rules out no scene that has a route.
fn is_too_far(scene: Scene) -> Bool {
  claim result == is_out_of_reach(scene)

  full_wells = scene.things.count(thing => thing.kind == :well and not thing.is_solid)
  reach = scene.water + sips_in_a_well * full_wells + 1
  not scene.things.any(
    thing => thing.kind == :oasis and thing.area.distance(scene.traveler) <= reach
  )
}

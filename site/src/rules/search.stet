// A breadth-first search for the shortest route to the oasis.
import ./grid { Direction }
import ./scene { Scene, sips_in_a_well }

// A step that the search has tried. `previous` is the position in the trail of the step before it.
type Footprint { direction: Direction, previous: Size? }
type Lead { scene: Scene, footprint: Size? }

pub type Finding = route(List<Direction>) | no_route | gave_up

// Gives up once it has looked onward from `patience` scenes.
pub fn shortest_route(start: Scene, patience: Int = 50_000) -> Finding {
  var leads = Deque<Lead>(), trail = List<Footprint>(), seen = Set.of([layout(start)])
  leads.push_back(Lead { scene: start, footprint: none })
  for _ in 0..patience {
    lead = leads.pop_front() else return :no_route
    if lead.scene.outcome() == :arrived { return :route(route_to(lead.footprint, trail)) }
    for direction in Direction.all {
      next = lead.scene.after(direction) else continue
      if is_too_far(next) or not seen.add(layout(next)) { continue }
      leads.push_back(Lead { scene: next, footprint: trail.size })
      trail.push(Footprint { direction, previous: lead.footprint })
    }
  }

  :gave_up
}

fn route_to(last: Size?, trail: [Footprint]) -> List<Direction> {
  var route = List<Direction>(), footprint = last
  while footprint is some(at) {
    route.push(trail[at].direction)
    footprint = trail[at].previous
  }

  route.reversed()
}

// Water is left out. Two routes to one layout have drawn the same wells, so the shorter, which is
// found first, has more left.
fn layout(scene: Scene) -> Text {
  var text = "{scene.traveler.x},{scene.traveler.y}"
  for thing in scene.things {
    text.add("{if thing.is_solid { "!" } else { "?" }}{thing.area.left},{thing.area.top}")
  }

  text
}

// A step brings the oasis at most one cell nearer, so this rules out no scene that has a route.
fn is_too_far(scene: Scene) -> Bool {
  full_wells = scene.things.count(thing => thing.kind == :well and not thing.is_solid)
  reach = scene.water + sips_in_a_well * full_wells + 1
  not scene.things.any(
    thing => thing.kind == :oasis and thing.area.distance(scene.traveler) <= reach
  )
}

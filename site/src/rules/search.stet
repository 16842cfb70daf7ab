// A breadth-first search for the shortest route to the oasis. It works a slice at a time, so that
// the page can go on drawing.
import ./grid { Direction }
import ./scene { Scene, sips_in_a_well }

// A step that the search has tried. `previous` is the position in the trail of the step before it.
type Footprint { direction: Direction, previous: Size? }
type Lead { scene: Scene, footprint: Size? }

pub type Search {
  leads: Deque<Lead> = Deque(),
  trail: List<Footprint> = [],
  seen: Set<Text> = Set(),
}

pub type Finding = route(List<Direction>) | no_route | unfinished

pub fn Search.new(start: Scene) -> Search {
  var search = Search {}
  search.seen.add(layout(start))
  search.leads.push_back(Lead { scene: start, footprint: none })
  search
}

// Looks onward from at most `scene_count` more scenes.
pub fn Search.advance(edit self, scene_count: Int) -> Finding {
  for _ in 0..scene_count {
    lead = @leads.pop_front() else return :no_route
    if lead.scene.outcome() == :arrived { return :route(@route_to(lead.footprint)) }
    for direction in Direction.all {
      next = lead.scene.after(direction) else continue
      if is_too_far(next) or not @seen.add(layout(next)) { continue }
      @leads.push_back(Lead { scene: next, footprint: @trail.size })
      @trail.push(Footprint { direction, previous: lead.footprint })
    }
  }

  :unfinished
}

fn Search.route_to(self, last: Size?) -> List<Direction> {
  var route = List<Direction>(), footprint = last
  while footprint is some(at) {
    route.push(@trail[at].direction)
    footprint = @trail[at].previous
  }

  route.reversed()
}

// Water is left out. Two routes to one layout have drawn the same wells, so the shorter, which is
// found first, has more left.
fn layout(scene: Scene) -> Text {
  var text = "{scene.traveler.x},{scene.traveler.y}"
  for thing in scene.things {
    text.add("{if thing.is_solid { "!" } else { "?" }}{thing.area.left},{thing.area.top}")
  }

  text
}

// A step brings the oasis at most one cell nearer, so this rules out no scene that has a route.
fn is_too_far(scene: Scene) -> Bool {
  full_wells = scene.things.count(thing => thing.kind == :well and not thing.is_solid)
  reach = scene.water + sips_in_a_well * full_wells + 1
  not scene.things.any(
    thing => thing.kind == :oasis and thing.area.distance(scene.traveler) <= reach
  )
}

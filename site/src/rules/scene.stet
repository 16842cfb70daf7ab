// One moment in a desert, and the step that leads to the next. These are all the rules of play.
import ./grid { Area, Cell, Direction }
import ./things { Kind, Thing, held }

pub const sips_in_a_well = 5

// The traveler keeps to the `ground`, but nothing at its edge stops a mirage.
pub type Scene {
  pub readonly ground: Area,
  pub readonly traveler: Cell,
  pub readonly things: List<Thing>,
  pub readonly water: Int,
}
  claim @water >= 0
  claim @ground.has(@traveler)
  // Nothing ever shares a cell with the traveler, or with another thing.
  claim every thing in @things { not thing.area.has(@traveler) }
  claim are_apart(@things)
  // Whatever is within arm's reach is solid.
  claim every thing in @things { thing.is_solid or not thing.area.is_beside(@traveler) }

spec fn are_apart(things: [Thing]) -> Bool {
  every j in 0..things.size {
    every i in 0..j { not things[i].area.overlaps(things[j].area) }
  }
}

// Returns none if the scene would break one of the rules above.
pub fn Scene.new(ground: Area, traveler: Cell, take things: List<Thing>, water: Int) -> Scene? {
  claim if result is some(scene) {
    (scene.ground, scene.traveler, scene.things, scene.water)
      == (ground, traveler, old things, water)
  }

  if water < 0 or not ground.has(traveler) { return none }
  for i, thing in things {
    if things[..i].any(other => other.area.overlaps(thing.area)) { return none }
    if thing.area.has(traveler) { return none }
    if thing.area.is_beside(traveler) and not thing.is_solid { return none }
  }

  Scene { ground, traveler, things, water }
}

pub fn Scene.solid_count(self, kind: Kind) -> Int {
  @things.count(thing => thing.kind == kind and thing.is_solid)
}

pub type Outcome = walking | arrived | parched

// Getting beside the oasis on the very last sip still counts as arriving.
pub fn Scene.outcome(self) -> Outcome {
  // The oasis has to be real, and one step away.
  spec is_at_the_water = any thing in @things {
    thing.kind == :oasis and thing.is_solid and thing.area.is_beside(@traveler)
  }

  claim (result == :arrived) == is_at_the_water
  claim (result == :parched) == (@water == 0 and not is_at_the_water)

  if @things.any(thing => thing.kind == :oasis and thing.area.is_beside(@traveler)) {
    return :arrived
  }

  if @water == 0 { :parched } else { :walking }
}

pub type Refusal = walk_is_over | soft_sand | in_the_way(Kind)

// Why the traveler can't step this way, or none if they can.
pub fn Scene.refusal(self, direction: Direction) -> Refusal? {
  // The page asks this before each step, and gives the player its reason.
  spec wanted = @traveler.moved(direction)
  claim (result == :walk_is_over) == (@outcome() != :walking)
  claim (result == :soft_sand) == (@outcome() == :walking and not @ground.has(wanted))
  claim if result is some(:in_the_way(kind)) {
    any thing in @things {
      thing.kind == kind and thing.is_solid and thing.area.has(wanted)
    }
  }

  claim if result is none {
    every thing in @things { not thing.area.has(wanted) }
  }

  if @outcome() != :walking { return :walk_is_over }
  target = @traveler.moved(direction)
  if not @ground.has(target) { return :soft_sand }
  obstacle = try @things.first_where(thing => thing.area.has(target))
  :in_the_way(obstacle.kind)
}

// The scene after one step, or none if that step is refused.
pub fn Scene.after(self, direction: Direction) -> Scene? {
  // A mirage is never in the traveler's way.
  spec target = @traveler.moved(direction)
  spec is_clear = every thing in @things { not (thing.is_solid and thing.area.has(target)) }
  claim (result is not none) == (@outcome() == :walking and @ground.has(target) and is_clear)
  claim if result is some(next) {
    next.traveler == target and next.ground == @ground and next.things.size == @things.size
  }

  claim if result is some(next) { mirages_keep_their_distance(self, next, direction) }
  claim if result is some(next) { only_something_real_stops_a_mirage(self, next) }
  claim if result is some(next) { touch_makes_solid(self, next) }
  claim if result is some(next) { solids_stay(self, next) }
  claim if result is some(next) { pays_for_steps(self, next, 1) }

  if @refusal(direction) is not none { return none }
  traveler = @traveler.moved(direction)
  is_held = held(@things, direction)
  things = List.filled_by(@things.size, i => {
    thing = @things[i]
    area = if is_held[i] { thing.area } else { thing.area.moved(direction) }
    Thing { kind: thing.kind, area, is_solid: thing.is_solid or area.is_beside(traveler) }
  })

  new_wells = things.count(thing => thing.kind == :well and thing.is_solid) - @solid_count(:well)
  Scene { ground: @ground, traveler, things, water: @water - 1 + sips_in_a_well * new_wells }
}

// A mirage moves by exactly the traveler's step, unless it would run into something that didn't
// move. That may be another mirage, which is how blocking passes along a chain.
spec fn mirages_keep_their_distance(before: Scene, after: Scene, direction: Direction) -> Bool {
  every i, thing in before.things {
    ahead = thing.area.moved(direction)
    is_blocked = any j, other in before.things {
      j != i and after.things[j].area == other.area and ahead.overlaps(other.area)
    }

    thing.is_solid or after.things[i].area == if is_blocked { thing.area } else { ahead }
  }
}

// Neither the ground's edge nor other mirages can stop a mirage by themselves.
spec fn only_something_real_stops_a_mirage(before: Scene, after: Scene) -> Bool {
  (any thing in before.things { thing.is_solid })
    or every i, thing in before.things { after.things[i].area != thing.area }
}

// Whatever ends up beside the traveler turns solid, and nothing else does.
spec fn touch_makes_solid(before: Scene, after: Scene) -> Bool {
  every i, thing in after.things {
    thing.kind == before.things[i].kind
      and thing.is_solid == (before.things[i].is_solid or thing.area.is_beside(after.traveler))
  }
}

// Whatever was solid is still solid, and in the same place.
spec fn solids_stay(before: Scene, after: Scene) -> Bool {
  every i, thing in before.things {
    if thing.is_solid { after.things.get(i) == thing }
  }
}

// Each step costs a sip, and only a well that has turned solid gives any back.
spec fn pays_for_steps(before: Scene, after: Scene, step_count: Int) -> Bool {
  after.water == before.water - step_count + 5 * (drawn_wells(after) - drawn_wells(before))
}

// This and the 5 above are spelled out again, so that a slip in the code can't change the claim.
pub spec fn drawn_wells(scene: Scene) -> Int {
  scene.things.count(thing => thing.kind == :well and thing.is_solid)
}

// The scene at the end of a route, or none if any of its steps is refused.
pub fn Scene.after_route(self, route: [Direction]) -> Scene? {
  claim result == stepped_through(self, route)
  claim if result is some(last) { solids_stay(self, last) }
  claim if result is some(last) { pays_for_steps(self, last, route.size) }

  var scene = self
  for direction in route { scene = try scene.after(direction) }

  scene
}

// Whether the route reaches the oasis from here, with no step refused.
pub fn Scene.is_crossed_by(self, route: [Direction]) -> Bool {
  claim result == arrives(self, route)

  @after_route(route) is some(last) and last.outcome() == :arrived
}

// A route's steps are taken one at a time, from its first to its last.
pub spec fn stepped_through(start: Scene, route: [Direction]) -> Scene? {
  first = route.first() else return start
  stepped_through(try start.after(first), route[1..])
}

pub spec fn arrives(start: Scene, route: [Direction]) -> Bool {
  stepped_through(start, route) is some(last) and last.outcome() == :arrived
}

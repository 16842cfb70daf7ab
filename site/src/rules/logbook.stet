// The player's best walk in each desert, and the stars that it earns.
import json { Json }
import ./chart
import ./desert { Desert }
import ./grid { Direction }
import ./journey { levels }
import ./place { Place, Stop }
import ./scene { arrives }
import ./visit { Visit }
import ./walk { a_walk_is_a_route }

pub const most_stars = 3

// Three stars for the shortest route, two for a step or two more, and one for arriving at all.
pub fn stars_for(step_count: Int, desert: Desert) -> Int {
  spec wasted = step_count - desert.route.size
  claim result == if wasted <= 0 { 3 } else if wasted <= 2 { 2 } else { 1 }

  if step_count <= desert.route.size { return most_stars }
  if step_count <= desert.route.size + 2 { 2 } else { 1 }
}

// The keys are the places' names. A route is kept as letters, so that a wrong letter doesn't make
// the whole logbook unreadable. A best that was saved before routes were kept has none.
pub type Logbook { fewest_steps: Map<Text, Int> = Map(), routes: Map<Text, Text> = Map() }
  // Nothing that's done to a logbook loses a best walk, or makes it worse.
  claim every method { keeps_every_best(old self, self) }

pub Logbook is Json

spec fn keeps_every_best(before: Logbook, after: Logbook) -> Bool {
  every name, steps in before.fewest_steps {
    after.fewest_steps.get(name) is some(best) and best <= steps
  }
}

pub fn Logbook.new() -> Logbook { Logbook {} }

pub fn Logbook.best(self, place: Place) -> Int? { @fewest_steps.get(place.name()) }

// The steps of the best walk in the place that's being visited, if they're known.
pub fn Logbook.best_route(self, visit: Visit) -> List<Direction>? {
  claim if result is some(route) {
    arrives(visit.level.desert.start, route) and @best(visit.place) == route.size
  }

  route = try chart.read_route(try @routes.get(visit.place.name()))
  if @best(visit.place) != route.size { return none }
  if visit.level.desert.start.is_crossed_by(route) { route } else { none }
}

// Does nothing unless the player's own walk has reached the oasis.
pub fn Logbook.record(edit self, visit: Visit) {
  spec taken = visit.walk.steps.size
  spec counts = visit.walk.now().outcome() == :arrived and not visit.is_watched
  claim if counts {
    @best(visit.place) == min(taken, old @best(visit.place) else taken)
  } else {
    identical(self, old self)
  }

  // An equal walk gives its steps only to a best that has none.
  spec is_new_best = match old @best(visit.place) {
    some(best) => taken < best or taken == best and old @best_route(visit) is none
    none => true
  }

  claim if counts and is_new_best {
    @best_route(visit) == visit.walk.steps
  } else {
    identical(self, old self)
  }

  // Arriving in one desert doesn't add, change or remove the best walk of any other.
  claim every name: Text {
    name == visit.place.name() or @fewest_steps.get(name) == (old @fewest_steps).get(name)
  }

  claim every name: Text {
    name == visit.place.name() or @routes.get(name) == (old @routes).get(name)
  }

  if not visit.is_won() { return }
  step_count = visit.walk.steps.size
  if @best(visit.place) is some(best) {
    if best < step_count or best == step_count and @best_route(visit) is not none { return }
  }

  proof a_walk_is_a_route(visit.walk, 0, [])
  @fewest_steps[visit.place.name()] = step_count
  @routes[visit.place.name()] = chart.write_route(visit.walk.steps)
}

// Takes in each of the other's bests that's shorter, with its steps. An equal one gives its steps
// only to a best that has none.
pub fn Logbook.joined(take self, other: Logbook) -> Logbook {
  // Neither logbook's best is lost or made worse, and each desert has the lower of the two counts.
  claim keeps_every_best(old self, result) and keeps_every_best(other, result)
  claim every name: Text {
    result.fewest_steps.get(name)
      == lower((old self).fewest_steps.get(name), other.fewest_steps.get(name))
  }

  // Each desert's count and steps come from the same logbook, and none is made up.
  claim every name: Text {
    result.entry(name)
      == if other.betters(old self, name) { other.entry(name) } else { old @entry(name) }
  }

  for name, step_count in other.fewest_steps {
    if not other.betters(self, name) { continue }
    @fewest_steps[name] = step_count
    match other.routes.get(name) {
      some(letters) => @routes[name] = letters
      none => _ = @routes.swap_remove(name)
    }
  }

  self
}

spec fn lower(a: Int?, b: Int?) -> Int? {
  first = a else return b
  min(first, b else first)
}

spec fn Logbook.entry(self, name: Text) -> (Int?, Text?) {
  (@fewest_steps.get(name), @routes.get(name))
}

fn Logbook.betters(self, other: Logbook, name: Str) -> Bool {
  mine = @fewest_steps.get(name) else return false
  theirs = other.fewest_steps.get(name) else return true
  mine < theirs or mine == theirs and not other.routes.has(name)
}

pub fn Logbook.stars_at(self, stop: Stop) -> Int {
  stars_for(@best(:journey(stop)) else return 0, levels[stop - 1].desert)
}

pub fn Logbook.total_stars(self) -> Int {
  var total = 0
  for stop in 1..=levels.size { total += @stars_at(stop) }
  total
}

// The first desert of the journey that hasn't been crossed, or the last if they all have.
pub fn Logbook.bookmark(self) -> Place {
  for stop in 1..=levels.size {
    if @stars_at(stop) == 0 { return :journey(stop) }
  }

  :journey(levels.size)
}

// The player's best walk in each desert, and the stars that it earns.
import json { Json }
import ./desert { Desert }
import ./journey { levels }
import ./place { Place, Stop }
import ./visit { Visit }

pub const most_stars = 3

// Three stars for the shortest route, two for a step or two more, and one for arriving at all.
pub fn stars_for(step_count: Int, desert: Desert) -> Int {
  spec wasted = step_count - desert.route.size
  claim result == if wasted <= 0 { 3 } else if wasted <= 2 { 2 } else { 1 }

  if step_count <= desert.route.size { return most_stars }
  if step_count <= desert.route.size + 2 { 2 } else { 1 }
}

// The keys are the places' names.
pub type Logbook { fewest_steps: Map<Text, Int> = Map() }
  // Nothing that's done to a logbook loses a best walk, or makes it worse.
  claim every method { keeps_every_best(old self, self) }

pub Logbook is Json

spec fn keeps_every_best(before: Logbook, after: Logbook) -> Bool {
  every name, steps in before.fewest_steps {
    after.fewest_steps.get(name) is some(best) and best <= steps
  }
}

pub fn Logbook.new() -> Logbook { Logbook {} }

pub fn Logbook.best(self, place: Place) -> Int? { @fewest_steps.get(place.name()) }

// Does nothing unless the walk has reached the oasis.
pub fn Logbook.record(edit self, visit: Visit) {
  spec taken = visit.walk.steps.size
  claim if visit.walk.now().outcome() == :arrived {
    @best(visit.place) == min(taken, old @best(visit.place) else taken)
  } else {
    identical(self, old self)
  }

  // Arriving in one desert doesn't add, change or remove the best walk of any other.
  claim every name: Text {
    name == visit.place.name() or @fewest_steps.get(name) == (old @fewest_steps).get(name)
  }

  if visit.walk.now().outcome() != :arrived { return }
  step_count = visit.walk.steps.size
  edit best = @fewest_steps.get_or_insert(visit.place.name(), step_count)
  best = min(best, step_count)
}

pub fn Logbook.stars_at(self, stop: Stop) -> Int {
  stars_for(@best(:journey(stop)) else return 0, levels[stop - 1].desert)
}

pub fn Logbook.total_stars(self) -> Int {
  var total = 0
  for stop in 1..=levels.size { total += @stars_at(stop) }
  total
}

// The first desert of the journey that hasn't been crossed, or the last if they all have.
pub fn Logbook.bookmark(self) -> Place {
  for stop in 1..=levels.size {
    if @stars_at(stop) == 0 { return :journey(stop) }
  }

  :journey(levels.size)
}

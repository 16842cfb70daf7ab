// The player's best walk in each desert, and the stars that it earns.
import json { Json }
import ./desert { Desert }
import ./journey { levels }
import ./place { Place, Stop }
import ./walk { Walk }

pub const most_stars = 3

// Three stars for the shortest route, two for a step or two more, and one for arriving at all.
pub fn stars_for(step_count: Int, desert: Desert) -> Int {
  if step_count <= desert.route.size { return most_stars }
  if step_count <= desert.route.size + 2 { 2 } else { 1 }
}

// The keys are the places' names.
pub data Logbook { fewest_steps: Map<Text, Int> = Map() }
Logbook is Json

pub fn Logbook.best(self, place: Place) -> Int? { @fewest_steps.get(place.name()) }

// Does nothing unless the walk has reached the oasis.
pub fn Logbook.record(edit self, name: Str, walk: Walk) {
  claim if walk.now().outcome() == :arrived {
    @fewest_steps.get(name)
      == min(walk.steps.size, (old @fewest_steps).get(name) else walk.steps.size)
  } else {
    identical(self, old self)
  }

  // Playing again never loses a best walk, or makes it worse.
  claim every known, steps in old @fewest_steps {
    @fewest_steps.get(known) is some(best) and best <= steps
  }

  if walk.now().outcome() != :arrived { return }
  edit best = @fewest_steps.get_or_insert(name, walk.steps.size)
  best = min(best, walk.steps.size)
}

pub fn Logbook.stars_at(self, stop: Stop) -> Int {
  stars_for(@best(:journey(stop)) else return 0, levels[stop - 1].desert)
}

pub fn Logbook.total_stars(self) -> Int {
  var total = 0
  for stop in 1..=levels.size { total += @stars_at(stop) }
  total
}

// The first desert of the journey that hasn't been crossed, or the last if they all have.
pub fn Logbook.bookmark(self) -> Place {
  for stop in 1..=levels.size {
    if @stars_at(stop) == 0 { return :journey(stop) }
  }

  :journey(levels.size)
}

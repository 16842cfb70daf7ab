// A walk, together with the place that it's in.
import ./grid { Direction }
import ./journey { Level }
import ./kept { KeptWalk }
import ./place { Place }
import ./walk { Walk }

pub type Visit { pub readonly place: Place, pub readonly level: Level, pub readonly walk: Walk }
  // The desert that's being walked is always the one that the place's link leads to.
  claim @place.level() == @level and @walk.desert == @level.desert

// This may take a search, as `Place.level` does.
pub fn Visit.at(place: Place) -> Visit? {
  claim (result is none) == (place.level() is none)
  claim if result is some(visit) { visit.place == place and visit.walk.steps.is_empty() }

  level = try place.level()
  Visit { place, level, walk: Walk(level.desert) }
}

// A new visit to the same place, which needs no search.
pub fn Visit.afresh(self) -> Visit {
  claim result.place == @place and result.walk == Walk(@level.desert)

  Visit { place: @place, level: @level, walk: Walk(@level.desert) }
}

pub fn Visit.resuming(self, kept: KeptWalk) -> Visit? {
  claim (result is none) == (kept.resumed(@level.desert) is none)
  claim if result is some(visit) { visit.place == @place and visit.walk == kept.resumed(@level.desert) }

  Visit { place: @place, level: @level, walk: try kept.resumed(@level.desert) }
}

pub fn Visit.step(edit self, direction: Direction) {
  claim @place == old @place
  claim @walk.now() == (old @walk.now().after(direction) else old @walk.now())

  @walk.step(direction)
}

pub fn Visit.rewind(edit self, step_count: Int) {
  require 0 <= step_count <= @walk.steps.size
  claim @place == old @place and @walk.steps == (old @walk.steps)[..step_count]

  @walk.rewind(step_count)
}

// A walk, together with the place that it's in. It's the player's own, or one that's being watched.
import ./chart
import ./grid { Direction }
import ./journey { Level }
import ./kept { KeptWalk }
import ./place { Place }
import ./scene { arrives }
import ./walk { Walk }

pub type Visit {
  pub readonly place: Place,
  pub readonly level: Level,
  pub readonly walk: Walk,
  pub readonly is_watched: Bool = false,
}
  // The desert that's being walked is always the one that the place's link leads to.
  claim @place.level() == @level and @walk.desert == @level.desert

// This may take a search, as `Place.level` does.
pub fn Visit.at(place: Place) -> Visit? {
  claim (result is none) == (place.level() is none)
  claim if result is some(visit) { visit.place == place and visit.walk.steps.is_empty() }

  level = try place.level()
  Visit { place, level, walk: Walk(level.desert) }
}

// A new visit to the same place, which needs no search.
pub fn Visit.afresh(self) -> Visit {
  claim result.place == @place and result.walk == Walk(@level.desert) and not result.is_watched

  Visit { place: @place, level: @level, walk: Walk(@level.desert) }
}

pub fn Visit.resuming(self, kept: KeptWalk) -> Visit? {
  claim (result is none) == (kept.resumed(@level.desert) is none)
  claim if result is some(visit) {
    visit.place == @place and visit.walk == kept.resumed(@level.desert) and not visit.is_watched
  }

  Visit { place: @place, level: @level, walk: try kept.resumed(@level.desert) }
}

// The walk that a link spells, at its start. It's none unless that walk arrives.
pub fn Visit.watching(self, letters: Str) -> Visit? {
  claim (result is not none)
    == (chart.read_route(letters) is some(route) and arrives(@level.desert.start, route))
  claim if result is some(visit) {
    visit.place == @place
      and visit.is_watched
      and visit.walk.steps.is_empty()
      and visit.walk.ahead == chart.read_route(letters)
  }

  route = try chart.read_route(letters)
  if not @level.desert.start.is_crossed_by(route) { return none }
  Visit { ..self, walk: try Walk.facing(@level.desert, route), is_watched: true }
}

// A watcher can't take a step of their own.
pub fn Visit.step(edit self, direction: Direction) {
  claim @place == old @place and @is_watched == old @is_watched
  claim if @is_watched {
    identical(self, old self)
  } else {
    @walk.now() == (old @walk.now().after(direction) else old @walk.now())
  }

  if not @is_watched { @walk.step(direction) }
}

pub fn Visit.redo(edit self) {
  require not @walk.ahead.is_empty()
  claim @place == old @place and @is_watched == old @is_watched
  claim @walk.steps == old @walk.steps + [(old @walk.ahead)[0]]
  claim @walk.ahead == (old @walk.ahead)[1..]

  next = @walk.ahead[0]
  @walk.step(next)
}

pub fn Visit.rewind(edit self, step_count: Int) {
  require 0 <= step_count <= @walk.steps.size
  claim @place == old @place and @walk.steps == (old @walk.steps)[..step_count]
  claim @is_watched == old @is_watched
  claim @walk.steps + @walk.ahead == old @walk.steps + old @walk.ahead

  @walk.rewind(step_count)
}

// Whether the player has reached the oasis, and not just seen it reached.
pub fn Visit.is_won(self) -> Bool { not @is_watched and @walk.now().outcome() == :arrived }

// The walks that the map marks.
import ./kept { KeptWalk }
import ./place { Place }

const most_listed = 5

pub data Unfinished { place: Place, step_count: Int, changed_at: Moment }

// A walk that has arrived is kept with no step taken, so that leaves it out too.
pub fn Unfinished.of(place: Place, kept: KeptWalk) -> Unfinished? {
  if kept.steps.is_empty() { return none }
  Unfinished { place, step_count: kept.steps.size, changed_at: kept.changed_at }
}

pub fn latest_off_the_journey(walks: [Unfinished]) -> List<Unfinished> {
  claim result.size == min(5, walks.count(walk => walk.place is not :journey(_)))
  claim every walk in result { walks.has(walk) and walk.place is not :journey(_) }
  claim every i in 1..result.size { result[i - 1].changed_at >= result[i].changed_at }

  // None is passed over for one that was changed earlier.
  claim every walk in walks {
    walk.place is :journey(_)
      or result.has(walk)
      or every listed in result { listed.changed_at >= walk.changed_at }
  }

  var latest = walks.filter(walk => walk.place is not :journey(_))
  latest.sort_by(walk => -walk.changed_at.micros())
  latest.truncate(most_listed)
  latest
}

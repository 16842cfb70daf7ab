// Keeps and resumes each desert's walk, and holds on to those that the browser won't take.
import widgets/toasts
import ../rules/kept { KeptWalk }
import ../rules/place { Place }
import ../rules/unfinished { Unfinished }
import ../rules/visit { Visit }
import ./recovery
import ./saves

// These last until the page is closed.
var unsaved = Map<Place, KeptWalk>()

pub fn keep(visit: Visit) {
  proved require not visit.is_watched

  kept = KeptWalk.of(visit.walk, recovery.stamp_change())
  if saves.write_walk(visit.place, kept) {
    _ = @unsaved.swap_remove(visit.place)
    return
  }

  if @unsaved.is_empty() {
    toasts.show("This walk couldn't be saved, so it won't outlast the page.", kind: :warning)
  }

  @unsaved[visit.place] = kept
}

// Goes on from where this place's walk was left, if one was kept.
pub fn resume(start: Visit) -> Visit {
  if latest(start.place) is some(kept) and start.resuming(kept) is some(visit) { return visit }
  if saves.has_walk(start.place) { drop(start.place) }
  start
}

// A walk that this page couldn't save gives way to a later one that another page could.
fn latest(place: Place) -> KeptWalk? {
  stored = saves.read_walk(place)
  held = @unsaved.get(place) else return stored
  if stored is some(kept) and kept.changed_at > held.changed_at { kept } else { held }
}

fn drop(place: Place) {
  saves.remove_walk(place)
  toasts.show("The walk that was kept here was damaged, and has been dropped.", kind: :warning)
}

// A walk that can't be read is left out here, and dropped when its desert opens.
pub fn unfinished() -> List<Unfinished> {
  var walks = List<Unfinished>()
  for place in Set.of(@unsaved.keys() + saves.places_with_walks()) {
    walks.push(Unfinished.of(place, latest(place) else continue) else continue)
  }

  walks
}

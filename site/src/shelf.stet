// Keeps each desert's walk in the browser. Each has a key of its own, so that neither another tab
// nor a damaged walk can cost any other.
import json
import storage
import widgets/toasts
import ./rules/kept { KeptWalk }
import ./rules/place { Place }
import ./rules/unfinished { Unfinished }
import ./rules/visit { Visit }

pub const prefix = "corner-the-mirage.walk/"

live latest_change =
  storage.slot("corner-the-mirage.latest-change", Moment.epoch(), shows_notice: false)

// The walks that the browser wouldn't take. They last until the page is closed.
var unsaved = Map<Place, KeptWalk>()

fn key_for(place: Place) -> Text { prefix + place.name() }

pub fn keep(visit: Visit) {
  proved require not visit.is_watched

  kept = KeptWalk.of(visit.walk, stamp())
  if Storage.set(:local, key_for(visit.place), json.encode(kept)) {
    _ = @unsaved.swap_remove(visit.place)
    return
  }

  if @unsaved.is_empty() {
    toasts.show("This walk couldn't be saved, so it won't outlast the page.", kind: :warning)
  }

  @unsaved[visit.place] = kept
}

// Each change comes after the last, even if the clock has been set back.
fn stamp() -> Moment {
  now = Clock.now()
  @latest_change.change(it => {
    it = max(it + 1ms, now)
    it
  })
}

// Goes on from where this place's walk was left, if one was kept.
pub fn resume(start: Visit) -> Visit {
  if @unsaved.get(start.place) is some(kept) {
    return start.resuming(kept) else panic("this page took those steps")
  }

  text = Storage.get(:local, key_for(start.place)) else return start
  if json.try_decode<KeptWalk>(text) is some(kept) and start.resuming(kept) is some(visit) {
    return visit
  }

  drop(start.place)
  start
}

fn drop(place: Place) {
  _ = Storage.set(:local, key_for(place), none)
  toasts.show("The walk that was kept here was damaged, and has been dropped.", kind: :warning)
}

// A walk that can't be read is left out here, and dropped when its desert opens.
pub fn unfinished() -> List<Unfinished> {
  var walks = copy @unsaved
  for key in Storage.keys(:local) {
    place = Place.named(key.strip_prefix(prefix) else continue) else continue
    kept = json.try_decode<KeptWalk>(Storage.get(:local, key) else continue) else continue
    if not walks.has(place) { walks[place] = kept }
  }

  walks.map((place, kept) => Unfinished.of(place, kept)).filter_map(walk => walk)
}

// Keeps each desert's walk in the browser. Each has a key of its own, so that neither another tab
// nor a damaged walk can cost any other.
import json
import storage
import widgets/toasts
import ../rules/kept { KeptWalk }
import ../rules/place { Place }
import ../rules/unfinished { Unfinished }
import ../rules/visit { Visit }

pub const prefix = "corner-the-mirage.walk/"

const latest_key = "corner-the-mirage.latest-change"

// When a walk was last changed. Only the first of these is put back after a crash, which happens a
// moment after the page opens, and looks just like another tab's save.
live latest_change = storage.slot(
  latest_key,
  Moment.epoch(),
  area: :unsent,
  shows_notice: false,
  on.outside_change: look_for_recovery(),
)

live latest_local_change = storage.slot(latest_key, Moment.epoch(), shows_notice: false)

var opened_at = Clock.now()

// Whether what a crash had taken has been put back since the page opened.
pub var has_recovered = false

// Another tab's change is made after this page opened, and is stamped in both areas.
fn look_for_recovery() {
  @latest_local_change.read_again()
  if not (@opened_at <= @latest_change.value <= @latest_local_change.value) {
    @has_recovered = true
  }
}

// The walks that the browser wouldn't take. They last until the page is closed.
var unsaved = Map<Place, KeptWalk>()

fn key_for(place: Place) -> Text { prefix + place.name() }

// Older versions of the page kept their walks in :local.
fn text_under(key: Str) -> Text? { Storage.get(:unsent, key) else Storage.get(:local, key) }

pub fn keep(visit: Visit) {
  proved require not visit.is_watched

  kept = KeptWalk.of(visit.walk, stamp())
  if Storage.set(:unsent, key_for(visit.place), json.encode(kept)) {
    _ = @unsaved.swap_remove(visit.place)
    return
  }

  if @unsaved.is_empty() {
    toasts.show("This walk couldn't be saved, so it won't outlast the page.", kind: :warning)
  }

  @unsaved[visit.place] = kept
}

// Each change comes after the last, even if the clock has been set back.
fn stamp() -> Moment {
  next = max(max(@latest_change.value, @latest_local_change.value) + 1ms, Clock.now())
  @latest_local_change.set(next)
  @latest_change.set(next)
  next
}

// Goes on from where this place's walk was left, if one was kept.
pub fn resume(start: Visit) -> Visit {
  if latest(start.place) is some(kept) and start.resuming(kept) is some(visit) { return visit }
  if text_under(key_for(start.place)) is none { return start }
  drop(start.place)
  start
}

// A walk that this page couldn't save gives way to a later one that another page could.
fn latest(place: Place) -> KeptWalk? {
  stored = json.try_decode<KeptWalk>(text_under(key_for(place)) else "")
  held = @unsaved.get(place) else return stored
  if stored is some(kept) and kept.changed_at > held.changed_at { kept } else { held }
}

fn drop(place: Place) {
  _ = Storage.set(:unsent, key_for(place), none)
  _ = Storage.set(:local, key_for(place), none)
  toasts.show("The walk that was kept here was damaged, and has been dropped.", kind: :warning)
}

// A walk that can't be read is left out here, and dropped when its desert opens.
pub fn unfinished() -> List<Unfinished> {
  var places = Set.of(@unsaved.keys())
  for key in Storage.keys(:unsent) + Storage.keys(:local) {
    places.add(Place.named(key.strip_prefix(prefix) else continue) else continue)
  }

  var walks = List<Unfinished>()
  for place in places {
    walks.push(Unfinished.of(place, latest(place) else continue) else continue)
  }

  walks
}

// Where the player's things lie in the browser, and how they're read back.
//
// Today's page saves in the area :unsent, which outlasts a crash. Older pages saved under the same
// keys in :local, and a tab that still has one open goes on doing so. That's read where it lies:
//
// - Bests are never lost, so both logbooks count.
// - There's one drawing, which is today's unless that can't be read.
// - A desert has one walk, which is today's even if that's damaged.
import json
import storage
import ../rules/kept { KeptWalk }
import ../rules/logbook { Logbook }
import ../rules/place { Place }
import ../rules/sketch { Sketch }

const logbook_key = "corner-the-mirage.logbook"
const drawing_key = "corner-the-mirage.sketch"
const muting_key = "corner-the-mirage.is-muted"

// Each walk has a key of its own, so neither another tab nor a damaged walk can cost any other.
const walk_prefix = "corner-the-mirage.walk/"

// The logbook

live todays_logbook = storage.slot(logbook_key, Logbook(), area: :unsent, shows_notice: false)
live older_logbook = storage.slot(logbook_key, Logbook())

// The bests to show, including any that the browser wouldn't take.
pub live logbook = @todays_logbook.value.joined(@older_logbook.value)

// The same, with any that this tab hasn't heard of. It hears a moment late of what's put back after
// a crash, and stops hearing other tabs once a save has failed.
pub fn reread_logbook() -> Logbook { stored_logbook().joined(@logbook) }

// Returns false if the browser wouldn't take it.
pub fn write_logbook(updated: Logbook) -> Bool {
  if @todays_logbook.has_failed or updated != stored_logbook() { @todays_logbook.set(updated) }
  not @todays_logbook.has_failed
}

fn stored_logbook() -> Logbook {
  json.try_decode<Logbook>(Storage.get(:unsent, logbook_key) else "") else Logbook()
}

pub helper watch_logbook(on.outside_change) {
  live other_tabs = storage.watch(logbook_key, on.outside_change: on.outside_change())
}

// The drawing

live todays_drawing = storage.slot(drawing_key, "", area: :unsent)
live older_drawing = storage.slot(drawing_key, "")

pub live drawing = Sketch.read(@todays_drawing.value) else Sketch.read(@older_drawing.value)

pub fn write_drawing(sketch: Sketch) { @todays_drawing.set(sketch.code()) }

// The walks

fn walk_key(place: Place) -> Text { walk_prefix + place.name() }

fn walk_text(place: Place) -> Text? {
  Storage.get(:unsent, walk_key(place)) else Storage.get(:local, walk_key(place))
}

// This is true even of a walk that can't be read.
pub fn has_walk(place: Place) -> Bool { walk_text(place) is not none }

pub fn read_walk(place: Place) -> KeptWalk? { json.try_decode<KeptWalk>(try walk_text(place)) }

// Returns false if the browser wouldn't take it.
pub fn write_walk(place: Place, kept: KeptWalk) -> Bool {
  Storage.set(:unsent, walk_key(place), json.encode(kept))
}

pub fn remove_walk(place: Place) {
  _ = Storage.set(:unsent, walk_key(place), none)
  _ = Storage.set(:local, walk_key(place), none)
}

// A place comes twice if both pages have saved a walk there.
pub fn places_with_walks() -> List<Place> {
  keys = Storage.keys(:unsent) + Storage.keys(:local)
  keys.filter_map(key => Place.named(try key.strip_prefix(walk_prefix)))
}

pub helper watch_walks(on.outside_change) {
  live other_tabs = storage.watch(walk_prefix, on.outside_change: on.outside_change())
}

// The sound, which needn't outlast a crash, and so is still in :local

live muting = storage.slot(muting_key, false)

pub live is_muted = @muting.value

pub fn write_muting(is_muted: Bool) { @muting.set(is_muted) }

// Keeps the logbook in the browser.
import json
import storage
import widgets/toasts
import ../rules/logbook { Logbook }
import ../rules/place { Place }
import ../rules/visit { Visit }

const key = "corner-the-mirage.logbook"

live saved = storage.slot(key, Logbook(), area: :unsent, shows_notice: false)

// What older versions of the page saved. It's only ever read.
live older = storage.slot(key, Logbook())

pub live logbook = @saved.value.joined(@older.value)

// The bests that this tab has made, whether or not they could be saved.
var made = Logbook()

// A browser has no lock, so of two tabs that save at once, the one that lost has to save again.
live other_tabs = storage.watch(key, on.outside_change: save_again())

// After a crash, the page may hear that the walks are back before it hears that the logbook is.
pub fn bookmark() -> Place { newest().bookmark() }

// This reads the storage itself, since a slot whose save has failed stops following other tabs.
fn stored() -> Logbook {
  json.try_decode<Logbook>(Storage.get(:unsent, key) else "") else Logbook()
}

fn newest() -> Logbook { stored().joined(@logbook).joined(@made) }

pub fn record(visit: Visit) {
  if not visit.is_won() { return }
  var updated = newest()
  updated.record(visit)
  @made.record(visit)
  save(updated)
}

fn save_again() {
  if @made != Logbook() { save(newest()) }
}

fn save(updated: Logbook) {
  if @saved.has_failed or updated != stored() { @saved.set(updated) }
  if @saved.has_failed { warn() } else { warn.stop() }
}

action warn() {
  restart if running

  notice = "Your changes couldn't be saved on this device."
  if await toasts.show_with_button(notice, "Try again", kind: :warning, duration: 0s) {
    save_again()
  }
}

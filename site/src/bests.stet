// Keeps the logbook in the browser.
import storage
import ./rules/logbook { Logbook }
import ./rules/place { Place }
import ./rules/visit { Visit }

const key = "corner-the-mirage.logbook"

// A browser has no lock, so of two tabs that save at once, the one that lost has to save again.
live saved = storage.slot(key, Logbook(), area: :unsent, on.outside_change: save_again())

// What older versions of the page saved. It's only ever read.
live older = storage.slot(key, Logbook())

pub live logbook = joined(@saved.value, @older.value)

var arrival: Visit? = none

fn joined(take first: Logbook, second: Logbook) -> Logbook {
  first.absorb(second)
  first
}

// After a crash, the page may hear that the walks are back before it hears that the logbook is.
pub fn bookmark() -> Place {
  @saved.read_again()
  @logbook.bookmark()
}

pub fn record(visit: Visit) {
  if not visit.is_won() { return }
  @arrival = visit
  earlier = @older.value
  @saved.change(it => {
    it.absorb(earlier)
    it.record(visit)
  })
}

fn save_again() {
  if @arrival is some(visit) { record(visit) }
}

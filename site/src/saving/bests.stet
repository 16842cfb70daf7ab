// Saves each new best, and holds on to those that the browser won't take.
import widgets/toasts
import ../rules/logbook { Logbook }
import ../rules/visit { Visit }
import ./saves

// The bests that this tab has made, whether or not they could be saved.
var made_here = Logbook()

// A browser has no lock, so of two tabs that save at once, the one that lost has to save again.
live other_tabs = saves.watch_logbook(on.outside_change: save_again())

// Every best that there is, at this instant. A handler goes by this, and a view by `saves.logbook`.
pub fn all_known() -> Logbook { saves.reread_logbook().joined(@made_here) }

pub fn record(visit: Visit) {
  if not visit.is_won() { return }
  var updated = all_known()
  updated.record(visit)
  @made_here.record(visit)
  save(updated)
}

fn save_again() {
  if @made_here != Logbook() { save(all_known()) }
}

fn save(updated: Logbook) {
  if saves.write_logbook(updated) { warn.stop() } else { warn() }
}

action warn() {
  restart if running

  notice = "Your changes couldn't be saved on this device."
  if await toasts.show_with_button(notice, "Try again", kind: :warning, duration: 0s) {
    save_again()
  }
}

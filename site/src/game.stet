// The game in progress.
import router
import storage
import widgets/toasts
import ./errands
import ./rules/cue { cue_for }
import ./rules/grid { Direction }
import ./rules/journey { levels }
import ./rules/logbook { Logbook }
import ./rules/place { Place }
import ./rules/scene { Refusal }
import ./rules/visit { Visit }
import ./shelf
import ./sounds

// A browser has no lock, so of two tabs that save at once, the one that lost has to save again.
live saved = storage.slot("corner-the-mirage.logbook", Logbook(), on.outside_change: record(@visit))
pub live logbook = @saved.value

var visit = Visit.at(:journey(1)) else panic("every stop has a desert")
pub live place = @visit.place
pub live level = @visit.level
pub live walk = @visit.walk

// Why the player's last step was refused, if it was.
pub var refusal: Refusal? = none

// Whether the address names a desert that's still being searched for.
pub live is_traveling = router.query("desert") is some(name) and Place.named(name) != @place

pub live is_last_stop = @place == :journey(levels.size)
pub live outcome = @walk.now().outcome()

// The address says which desert is open, so links, bookmarks and Back all work.
task follow_address {
  restart on router.query("desert")

  name = router.query("desert") else return router.replace(@logbook.bookmark().link())
  wanted = Place.named(name) else return turn_back()

  // The open desert and the journey's are ready, and needn't wait for a worker to start.
  found = if wanted == @place {
    some(@visit.afresh())
  } else if wanted is :journey(_) {
    Visit.at(wanted)
  } else {
    await errands.run(() => Visit.at(wanted))
  }

  open(found else return turn_back())
}

fn turn_back() {
  toasts.show("That link doesn't lead to a desert.", kind: :warning)
  router.replace(@logbook.bookmark().link())
}

fn open(start: Visit) {
  @visit = shelf.resume(start)
  @refusal = none
}

pub fn step(direction: Direction) {
  if @is_traveling { return }
  @refusal = @walk.now().refusal(direction)
  if @refusal is not none { return sounds.play(:refusal) }
  @visit.step(direction)
  shelf.keep(@visit)
  sounds.play(cue_for(@walk))
  record(@visit)
}

fn record(latest: Visit) {
  if latest.walk.now().outcome() == :arrived { @saved.change(it => it.record(latest)) }
}

pub fn undo() { rewind(max(@walk.steps.size - 1, 0)) }
pub fn redo() { step(@walk.ahead.first() else return) }
pub fn restart() { rewind(0) }

pub fn rewind(step_count: Int) {
  if @is_traveling { return }
  @refusal = none

  // With nothing to take back, a walk that another tab has kept since mustn't be written over.
  if step_count == @walk.steps.size { return }
  @visit.rewind(step_count)
  shelf.keep(@visit)
}

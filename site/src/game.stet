// The game in progress.
import browser
import router
import widgets/toasts
import ./errands
import ./rules/cue { cue_for }
import ./rules/grid { Direction }
import ./rules/journey { levels }
import ./rules/place { Place }
import ./rules/scene { Refusal }
import ./rules/visit { Visit }
import ./saving/bests
import ./saving/recovery
import ./saving/saves
import ./saving/shelf
import ./sounds

var visit = Visit.at(:journey(1)) else panic("every stop has a desert")
pub live place = @visit.place
pub live level = @visit.level
pub live walk = @visit.walk
pub live is_watching = @visit.is_watched
pub live best_route = saves.logbook.best_route(@visit)

// Whether a watched walk is going on by itself.
pub var is_playing = false

// Why the player's last step was refused, if it was.
pub var refusal: Refusal? = none

// Whether the address names a desert that's still being searched for.
pub live is_traveling = router.query("desert") is some(name) and Place.named(name) != @place

pub live is_last_stop = @place == :journey(levels.size)
pub live outcome = @walk.now().outcome()

// The desert that was chosen for the player, when the address led to none.
var bookmark: Place? = none

var reopenings = 0

// Opening a desert resumes its kept walk, even if the address already names that desert.
pub fn reopen() { @reopenings += 1 }

// Back and Forward may wake a page that the browser has cached, with its vars as they were left.
task follow_history {
  window.on_pageshow(event => if event.persisted { reopen() })
  loop {
    await Window.wait_for(["popstate"])
    reopen()
  }
}

// The address says which desert is open and which walk is watched, so links, bookmarks and Back all
// work.
task follow_address {
  restart on router.query("desert"), router.query("walk"), @reopenings, recovery.has_recovered

  @is_playing = false
  name = router.query("desert") else return go_to_bookmark()
  wanted = Place.named(name) else return turn_back()

  // The open desert and the journey's are ready, and needn't wait for a worker to start.
  found = if wanted == @place {
    some(@visit.afresh())
  } else if wanted is :journey(_) {
    Visit.at(wanted)
  } else {
    await errands.run(() => Visit.at(wanted))
  }

  open(found else return turn_back())
}

fn turn_back() {
  toasts.show("That link doesn't lead to a desert.", kind: :warning)
  go_to_bookmark()
}

fn go_to_bookmark() {
  first_gap = bests.all_known().bookmark()
  @bookmark = first_gap
  router.replace(first_gap.link())
}

// The bookmark was placed without the bests that a crash had taken.
task move_bookmark {
  run while recovery.has_recovered

  if @bookmark == @place and not @is_watching and not @is_traveling { go_to_bookmark() }
}

fn open(start: Visit) {
  @refusal = none
  if router.query("walk") is some(letters) {
    if start.watching(letters) is some(watched) {
      @visit = watched
      return
    }

    toasts.show("That walk doesn't fit this desert.", kind: :warning)
    router.replace(start.place.link())
  }

  @visit = shelf.resume(start)
}

pub fn step(direction: Direction) {
  if @is_traveling or @is_watching { return }
  @refusal = @walk.now().refusal(direction)
  if @refusal is not none { return sounds.play(:refusal) }
  @visit.step(direction)
  finish_step()
}

fn retake_step() {
  if @is_traveling or @walk.ahead.is_empty() { return }
  @refusal = none
  @visit.redo()
  finish_step()
}

fn finish_step() {
  bests.record(@visit)
  keep(@visit)
  sounds.play(cue_for(@walk))
}

fn keep(latest: Visit) {
  if not latest.is_watched { shelf.keep(latest) }
}

pub fn undo() { rewind(max(@walk.steps.size - 1, 0)) }
pub fn restart() { rewind(0) }

pub fn redo() {
  @is_playing = false
  retake_step()
}

pub fn rewind(step_count: Int) {
  if @is_traveling { return }
  @is_playing = false
  @refusal = none

  // With nothing to take back, a walk that another tab has kept since mustn't be written over.
  if step_count == @walk.steps.size { return }
  @visit.rewind(step_count)
  keep(@visit)
}

pub fn play_or_pause() { @is_playing = not @is_playing }

task play {
  run while @is_playing and @is_watching

  while not @walk.ahead.is_empty() {
    await sleep(500ms)
    retake_step()
  }

  @is_playing = false
}

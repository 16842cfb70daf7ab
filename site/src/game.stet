// The game in progress: stepping, undoing and playing. address.stet says which desert it's in.
import router
import ./rules/cue { cue_for }
import ./rules/grid { Direction }
import ./rules/journey { levels }
import ./rules/place { Place }
import ./rules/scene { Refusal }
import ./rules/visit { Visit }
import ./saving/bests
import ./saving/saves
import ./saving/shelf
import ./sounds

pub var visit = Visit.at(:journey(1)) else panic("every stop has a desert")
pub live place = @visit.place
pub live level = @visit.level
pub live walk = @visit.walk
pub live is_watching = @visit.is_watched
pub live best_route = saves.logbook.best_route(@visit)

// Whether a watched walk is going on by itself.
pub var is_playing = false

// Why the player's last step was refused, if it was.
pub var refusal: Refusal? = none

// Whether the address names a desert that's still being searched for. Meanwhile, nothing moves.
pub live is_traveling = router.query("desert") is some(name) and Place.named(name) != @place

pub live is_last_stop = @place == :journey(levels.size)
pub live outcome = @walk.now().outcome()

pub fn begin(opened: Visit) {
  @refusal = none
  @visit = opened
}

pub fn step(direction: Direction) {
  if @is_traveling or @is_watching { return }
  @refusal = @walk.now().refusal(direction)
  if @refusal is not none { return sounds.play(:refusal) }
  @visit.step(direction)
  finish_step()
}

fn retake_step() {
  if @is_traveling or @walk.ahead.is_empty() { return }
  @refusal = none
  @visit.redo()
  finish_step()
}

fn finish_step() {
  bests.record(@visit)
  keep(@visit)
  sounds.play(cue_for(@walk))
}

fn keep(latest: Visit) {
  if not latest.is_watched { shelf.keep(latest) }
}

pub fn undo() { rewind(max(@walk.steps.size - 1, 0)) }
pub fn restart() { rewind(0) }

pub fn redo() {
  pause()
  retake_step()
}

pub fn rewind(step_count: Int) {
  if @is_traveling { return }
  pause()
  @refusal = none

  // With nothing to take back, a walk that another tab has kept since mustn't be written over.
  if step_count == @walk.steps.size { return }
  @visit.rewind(step_count)
  keep(@visit)
}

pub fn play_or_pause() { @is_playing = not @is_playing }
pub fn pause() { @is_playing = false }

task play {
  run while @is_playing and @is_watching

  while not @walk.ahead.is_empty() {
    await sleep(500ms)
    retake_step()
  }

  pause()
}

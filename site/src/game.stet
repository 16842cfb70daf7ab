// The game in progress.
import router
import widgets/toasts
import ./rules/grid { Direction }
import ./rules/journey { levels }
import ./rules/place { Place }
import ./rules/scene { Refusal }
import ./rules/walk { Walk }

pub var place = Place.journey(1)
pub var level = levels[0]
pub var walk = Walk(@level.desert)

// Why the player's last step was refused, if it was.
pub var refusal: Refusal? = none

pub live outcome = @walk.now().outcome()

// The address says which desert is open, so links, bookmarks and Back all work.
task follow_address {
  restart on router.query("desert")

  name = router.query("desert") else return router.replace(@place.link())
  if Place.named(name) is some(wanted) {
    open(wanted)
  } else {
    toasts.show("That link doesn't lead to a desert.", kind: :warning)
    router.replace(@place.link())
  }
}

fn open(wanted: Place) {
  @place = wanted
  @level = match wanted {
    :journey(stop) => levels[stop - 1]
  }

  @walk = Walk(@level.desert)
  @refusal = none
}

pub fn step(direction: Direction) {
  @refusal = @walk.now().refusal(direction)
  @walk.step(direction)
}

pub fn undo() { rewind(max(@walk.steps.size - 1, 0)) }
pub fn restart() { rewind(0) }

fn rewind(step_count: Int) {
  @walk.rewind(step_count)
  @refusal = none
}

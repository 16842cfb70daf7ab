// The game in progress.
import ./rules/grid { Direction }
import ./rules/journey { levels }
import ./rules/scene { Refusal }
import ./rules/walk { Walk }

pub var level = levels[0]
pub var walk = Walk(@level.desert)

// Why the player's last step was refused, if it was.
pub var refusal: Refusal? = none

pub live outcome = @walk.now().outcome()

pub fn step(direction: Direction) {
  @refusal = @walk.now().refusal(direction)
  @walk.step(direction)
}

pub fn undo() { rewind(max(@walk.steps.size - 1, 0)) }
pub fn restart() { rewind(0) }

fn rewind(step_count: Int) {
  @walk.rewind(step_count)
  @refusal = none
}

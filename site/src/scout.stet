// Looks for a hint when the player asks for one, and forgets it when they move.
import ./errands
import ./game
import ./rules/grid { Direction }
import ./rules/hint { Hint, advise }

pub var advice: Hint? = none
pub live is_looking = look.running

// The step to take next, unless the advice is to go back first.
pub live next_step: Direction? = match @advice {
  some(found) if found.kept_steps == game.walk.steps.size => found.rest.route.first()
  else => none
}

pub action look() {
  skip if running

  if game.outcome == :arrived or game.is_watching { return }
  walk = game.walk
  @advice = await errands.run(() => advise(walk))
}

task forget {
  restart on game.walk, game.is_watching

  look.stop()
  @advice = none
}

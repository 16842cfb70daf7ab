// Four buttons to walk with.
import icons { Icon }
import ./game
import ./rules/grid { Direction }

pub view Pad() {
  <div class="pad">
    for direction in Direction.all {
      <button
        class={direction.name}
        aria-label="Step {direction.name}"
        on.click={game.step(direction)}
      >
        <Icon name={icons.chevron_up}/>
      </button>
    }
  </div>
}

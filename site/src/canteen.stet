// How much water is left, as a number and as a row of drops.
import ./game

pub view Canteen() {
  live water = game.walk.now().water
  live fullest = game.walk.scenes.map(scene => scene.water).max() else @water

  <div class="canteen" class.low={@water <= 3 and game.outcome != :arrived}>
    <p>
      <strong>"{@water}"</strong> if @water == 1 { " sip left" } else { " sips left" }
    </p>
    <div
      class="drops"
      aria-hidden="true"
      style.--wide-row={row_length(@fullest, 30)}
      style.--narrow-row={row_length(@fullest, 15)}
    >
      for sip in 0..@fullest { <span class="drop" class.full={sip < @water}></span> }
    </div>
  </div>
}

// Shares the drops evenly among as few rows as will hold them, so that none is left on its own.
fn row_length(drops: Int, longest: Int) -> Int { drops.ceil_div(drops.ceil_div(longest)) }

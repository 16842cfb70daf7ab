// How much water is left, as a number and as a row of drops.
import ./game

pub view Canteen() {
  live water = game.walk.now().water
  live fullest = game.walk.scenes.map(scene => scene.water).max() else @water

  <div class="canteen" class.low={@water <= 3 and game.outcome != :arrived}>
    <p>
      <strong>"{@water}"</strong> if @water == 1 { " sip left" } else { " sips left" }
    </p>
    <div class="drops" aria-hidden="true">
      for sip in 0..@fullest { <span class="drop" class.full={sip < @water}></span> }
    </div>
  </div>
}

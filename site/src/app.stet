// Corner the Mirage: a puzzle in which everything distant retreats as you approach.
import widgets/toasts
import widgets/tooltips
import ./canteen { Canteen }
import ./commands
import ./easel
import ./game
import ./panel { Panel }
import ./presses
import ./rules/words
import ./saving/bests
import ./saving/shelf
import ./scenery { Scenery }
import ./sheets { Sheets }
import ./sounds
import ./stage { Stage }
import ./tools { Tools }

// No handler can write to the browser's storage except through these. So the logbook is saved only
// by bests.stet, when it records an arrival or tries again, and a watched walk is never kept.
claim never uses Storage.set except [bests.save, shelf.keep, shelf.drop, easel.keep, sounds.toggle]

view Page() {
  <presses.Main
    class="game dark"
    class.traveling={game.is_traveling}
    on.keydown={commands.press(event)}
  >
    <title>"{game.level.title} · Corner the Mirage"</title>
    <header class="sky">
      <Scenery layer={:sky} hour={game.level.hour}/>
      <div class="titles">
        <h1>"Corner the Mirage"</h1>
        <h2>{game.level.title} <small>{game.place.caption()}</small></h2>
      </div>
      <div class="gauges">
        <Canteen/>
        <p class="taken"><span>{words.steps(game.walk.steps.size)}</span>" taken"</p>
      </div>
      <Tools/>
    </header>
    <div class="land">
      <Scenery layer={:dunes} hour={game.level.hour}/>
      <Stage/>
      <Panel/>
      if game.is_traveling { <p class="waiting" role="status">"Crossing the dunes…"</p> }
    </div>
    <Sheets/>
    <toasts.ToastList/>
    <tooltips.Tooltips/>
  </presses.Main>
}

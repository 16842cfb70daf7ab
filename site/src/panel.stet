// The panel under the desert, with its words and its buttons.
import icons { Icon }
import ./game
import ./pad { Pad }
import ./rules/logbook { stars_for }
import ./rules/words
import ./stars { Stars }

pub view Panel() {
  <footer class="panel">
    <div class="words" role="status">
      match game.outcome {
        :walking => <Walking/>
        :arrived => <Arrived/>
        :parched => {
          <h2>"The canteen is dry"</h2>
          <p>"There's always a way. Undo a few steps, or start afresh."</p>
        }
      }
    </div>
    <div class="buttons">
      <button disabled={game.walk.steps.is_empty()} on.click={game.undo()}>
        <Icon name={icons.undo_2}/>"Undo"
      </button>
      <button disabled={game.walk.steps.is_empty()} on.click={game.restart()}>
        <Icon name={icons.rotate_ccw}/>"Restart"
      </button>
      if game.outcome == :arrived and game.place.next() is some(next) {
        <a class="button primary" href={next.link()} autofocus>
          "Next desert"<Icon name={icons.arrow_right}/>
        </a>
      }
    </div>
    if game.outcome == :walking { <Pad/> }
  </footer>
}

view Walking() {
  <p class="note">{game.level.note}</p>
  <p class="report">
    if game.refusal is some(refusal) {
      {words.excuse(refusal)}
    } else if game.walk.steps.is_empty() {
      "Use the arrows, tap or swipe. Each step costs a sip."
    } else {
      {words.report(game.walk)}
    }
  </p>
}

view Arrived() {
  <h2>
    <span>"Water, at last"</span>
    <Stars count={stars_for(game.walk.steps.size, game.walk.desert)}/>
  </h2>
  <p class="verdict">{words.verdict(game.walk, game.logbook.best(game.place))}</p>
}

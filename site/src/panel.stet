// The panel under the desert, with its words and its buttons.
import icons { Icon }
import ./game
import ./pad { Pad }
import ./rules/logbook { stars_for }
import ./rules/words
import ./saving/saves
import ./scout
import ./sharing
import ./sheets
import ./stars { Stars }

pub view Panel() {
  <footer class="panel">
    <div class="words" role="status">
      match game.outcome {
        _ if game.is_watching => <Watching/>
        :walking => {
          <p class="note">{game.level.note}</p>
          <Report/>
        }
        :parched => {
          <h2>"The canteen is dry"</h2>
          <Report/>
        }
        :arrived => <Arrived/>
      }
    </div>
    <div class="buttons">
      <History/>
      if game.is_watching {
        <div class="line"><PlayButton/></div>
        <div class="line long"><WatchBest/><StopWatching/></div>
      } else if game.outcome == :arrived {
        <div class="line"><Onward/></div>
        <div class="line long"><WatchBest/><CopyWalk/></div>
      } else {
        <div class="line short"><WatchBest/><HintButton/></div>
        if game.outcome == :walking { <Pad/> }
      }
    </div>
  </footer>
}

view History() {
  <div class="line">
    <button disabled={game.walk.steps.is_empty()} on.click={game.undo()}>
      <Icon name={icons.undo_2}/>"Undo"
    </button>
    <button disabled={game.walk.ahead.is_empty()} on.click={game.redo()}>
      <Icon name={icons.redo_2}/>"Redo"
    </button>
    <button disabled={game.walk.steps.is_empty()} on.click={game.restart()}>
      <Icon name={icons.rotate_ccw}/>"Restart"
    </button>
  </div>
}

view Report() {
  <p class="report" class.hint={scout.advice is not none}>
    if scout.is_looking {
      "Looking for a way…"
    } else if scout.advice is some(hint) {
      {words.advice(hint, game.walk)}
    } else if game.outcome == :parched {
      "There's always a way. Undo a few steps, or start afresh."
    } else if game.refusal is some(refusal) {
      {words.excuse(refusal)}
    } else if game.walk.steps.is_empty() {
      "Use the arrows, tap or swipe. Each step costs a sip."
    } else {
      {words.report(game.walk)}
    }
  </p>
}

view Arrived() {
  <h2>
    <span>
      if game.is_last_stop { "The journey's end" } else { "Water, at last" }
    </span>
    <Stars count={stars_for(game.walk.steps.size, game.walk.desert)}/>
  </h2>
  <p class="verdict">{words.verdict(game.walk, saves.logbook.best(game.place))}</p>
  if game.is_last_stop {
    <p class="tally">"You have {words.tally(saves.logbook)}, and the wilds go on for ever."</p>
  }
}

view Watching() {
  <h2>"Watching a walk"</h2>
  <p class="position">
    "Step {game.walk.steps.size} of {game.walk.steps.size + game.walk.ahead.size}"
  </p>
  <p>"Your own walk and stars stay as they are."</p>
}

view PlayButton() {
  <button
    class="primary"
    autofocus
    disabled={game.walk.ahead.is_empty()}
    on.click={game.play_or_pause()}
  >
    if game.is_playing {
      <Icon name={icons.pause}/>"Pause"
    } else {
      <Icon name={icons.play}/>"Play"
    }
  </button>
}

view StopWatching() {
  <a class="button" href={game.place.link()}><Icon name={icons.footprints}/>"Back to my walk"</a>
}

view WatchBest() {
  route = game.best_route else return

  if game.is_watching and route == game.walk.steps + game.walk.ahead { return }
  <a class="button" href={game.place.link_to_walk(route)}>
    <Icon name={icons.eye}/>"Watch my best"
  </a>
}

view CopyWalk() {
  <button on.click={sharing.copy_link(game.place.link_to_walk(game.walk.steps), "this walk")}>
    <Icon name={icons.share_2}/>"Copy this walk"
  </button>
}

view HintButton() {
  if scout.advice is some(hint) and hint.kept_steps < game.walk.steps.size {
    <button class="primary" autofocus on.click={game.rewind(hint.kept_steps)}>
      <Icon name={icons.rewind}/>"Go back"
    </button>
  } else {
    <button on.click={scout.look()}><Icon name={icons.compass}/>"Hint"</button>
  }
}

view Onward() {
  if game.place.next() is some(next) {
    <a class="button primary" href={next.link()} autofocus>
      "Next desert"<Icon name={icons.arrow_right}/>
    </a>
  } else {
    <button class="primary" autofocus on.click={sheets.open(:easel)}>
      <Icon name={icons.pencil}/>"Draw your own"
    </button>
  }
}

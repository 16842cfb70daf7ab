// Opens whatever the address names. It says which desert is open and which walk is watched, so
// links, Back and Forward all work.
import browser
import router
import widgets/toasts
import ./errands
import ./game
import ./rules/place { Place }
import ./rules/visit { Visit }
import ./saving/bests
import ./saving/recovery
import ./saving/shelf

task open_what_is_named {
  restart on router.query("desert"), router.query("walk"), recovery.has_recovered

  game.pause()
  name = router.query("desert") else return choose_for_player()
  wanted = Place.named(name) else return turn_back()

  // The open desert and the journey's are ready, and needn't wait for a worker to start.
  found = if wanted == game.place {
    some(game.visit.afresh())
  } else if wanted is :journey(_) {
    Visit.at(wanted)
  } else {
    await errands.run(() => Visit.at(wanted))
  }

  start = found else return turn_back()
  game.begin(linked_walk(start) else shelf.resume(start))
}

// The walk that the address asks to watch, if there's one that fits.
fn linked_walk(start: Visit) -> Visit? {
  watched = start.watching(try router.query("walk"))
  if watched is none {
    toasts.show("That walk doesn't fit this desert.", kind: :warning)
    router.replace(start.place.link())
  }

  watched
}

fn turn_back() {
  toasts.show("That link doesn't lead to a desert.", kind: :warning)
  choose_for_player()
}

// Opening a desert resumes its kept walk, so it's done again even if the address hasn't changed.
pub fn reopen() { open_what_is_named.restart() }

// Back and Forward may wake a page that the browser has cached, with its vars as they were left.
task follow_history {
  window.on_pageshow(event => if event.persisted { reopen() })
  loop {
    await Window.wait_for(["popstate"])
    reopen()
  }
}

// The desert that the page chose, when the address led to none.
var chosen: Place? = none

fn choose_for_player() {
  first_gap = bests.all_known().bookmark()
  @chosen = first_gap
  router.replace(first_gap.link())
}

// That choice was made without the bests that a crash had taken.
task choose_again_after_a_crash {
  run while recovery.has_recovered

  if @chosen == game.place and not game.is_watching and not game.is_traveling {
    choose_for_player()
  }
}

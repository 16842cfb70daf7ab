// Puts a walk into words, for the status line and for screen readers.
import ./desert { Desert }
import ./grid { Area }
import ./hint { Hint }
import ./journey { levels }
import ./logbook { Logbook, most_stars }
import ./scene { Refusal, Scene, sips_in_a_well }
import ./sketch { Objection, Sips, most_things }
import ./things { Kind, Thing }
import ./walk { Walk }

// What the latest step did.
pub fn report(walk: Walk) -> Text {
  direction = walk.steps.last() else return ""
  solid = walk.just(:turned_solid)
  if not solid.is_empty() {
    sips = sips_in_a_well * solid.count(thing => thing.kind == :well)
    return "You turn {listed(solid)} solid{if sips > 0 { ", and draw {sips} sips" } else { "" }}."
  }

  blocked = walk.just(:blocked)
  if blocked.is_empty() {
    return "You step {direction.name}, and so does every mirage."
  }

  "You step {direction.name}, but {listed(blocked)} can't."
}

// How a walk that has arrived compares with the shortest route, and with the player's best.
pub fn verdict(walk: Walk, best: Int?) -> Text {
  (taken, shortest) = (walk.steps.size, walk.desert.route.size)
  opening = "You took {steps(taken)}."
  if taken <= shortest { return "{opening} There's no shorter way." }
  aside = if best is some(fewest) and fewest < taken { " Your best is {fewest}." } else { "" }
  "{opening} It can be done in {shortest}.{aside}"
}

pub fn tally(logbook: Logbook) -> Text {
  "{logbook.total_stars()} of {most_stars * levels.size} stars"
}

pub fn advice(hint: Hint, walk: Walk) -> Text {
  undone = walk.steps.size - hint.kept_steps
  if not hint.is_sure {
    return "There was a way on {steps(undone)} ago. There may be a later one, but the search gave up."
  }

  if undone > 0 {
    return "No way on was found, but there was one {steps(undone)} ago."
  }

  direction = hint.rest.route.first() else return ""
  "Go {direction.name}. You can be at the oasis in {steps(hint.rest.route.size)}."
}

pub fn prospectus(desert: Desert) -> Text {
  "The shortest route is {steps(desert.route.size)}, and the canteen will hold {desert.start.water}."
}

pub fn no_route(canteen: Sips?) -> Text {
  sips = canteen else return "No route was found. Is there anything to back the oasis against?"
  "No route was found. Is a canteen of {sips} enough, and is there anything to back the oasis against?"
}

pub fn objection(refused: Objection) -> Text {
  match refused {
    :garbled => "That drawing can't be read."
    :occupied => "Move the oasis or the traveler out of the way first."
    :within_reach => "A mirage can't start within arm's reach of the traveler."
    :crowded => "A desert has room for only {most_things} things."
  }
}

pub fn steps(count: Int) -> Text { count.with_noun("step", "steps") }

pub fn excuse(refusal: Refusal) -> Text {
  match refusal {
    :walk_is_over => "This walk is over."
    :soft_sand => "The dunes are too soft to walk on."
    :in_the_way(kind) => "There's {named(kind)} in the way."
  }
}

// Where everything is, for someone who can't see the canvas.
pub fn survey(scene: Scene) -> Text {
  var text = "A desert of {scene.ground.width()} columns and {scene.ground.height()} rows."
  text.add(" You are at {position(Area.at(scene.traveler))}.")
  for thing in scene.things {
    state = if thing.is_solid { "Solid" } else { "Mirage" }
    text.add(" {state} {thing.kind.name} at {position(thing.area)}.")
  }

  text
}

fn position(area: Area) -> Text {
  "{span("column", area.left, area.right)}, {span("row", area.top, area.bottom)}"
}

fn span(noun: Str, first: Int, last: Int) -> Text {
  if first == last { "{noun} {first + 1}" } else { "{noun}s {first + 1} to {last + 1}" }
}

fn named(kind: Kind) -> Text {
  if kind == :oasis { "the oasis" } else { "a {kind.name}" }
}

fn listed(things: [Thing]) -> Text {
  match things {
    [only] => named(only.kind)
    [first, second] if first.kind != second.kind => "{named(first.kind)} and {named(second.kind)}"
    else => "{things.size} mirages"
  }
}

// A puzzle, which can't be made without a route that solves it.
import ./grid { Direction }
import ./scene { Scene, arrives }

pub type Desert { pub readonly start: Scene, pub readonly route: List<Direction> }
  // No step is allowed on an empty canteen, so this route fits within the water supplied.
  claim @start.after_route(@route) is some(last) and last.outcome() == :arrived

// Returns none unless the route really does reach the oasis.
pub fn Desert.new(take start: Scene, take route: List<Direction>) -> Desert? {
  claim (result is not none)
    == (start.after_route(route) is some(end) and end.outcome() == :arrived)
  claim if result is some(desert) { desert.start == old start and desert.route == old route }

  if not start.is_crossed_by(route) { return none }
  Desert { start, route }
}

pub spec fn Desert.has_no_shorter_route(self) -> Bool {
  every other: List<Direction> {
    if arrives(@start, other) { other.size >= @route.size }
  }
}

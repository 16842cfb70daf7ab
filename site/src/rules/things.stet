// What stands in a desert, and which of those things a step leaves where they are.
import ./grid { Area, Direction }

pub type Kind = rock | palm | wall | well | oasis

// A thing that isn't solid is a mirage. A wall covers several cells, and moves as one piece.
pub data Thing { kind: Kind, area: Area, is_solid: Bool = false }

// For each thing, whether it stays put when the traveler steps this way. It does if it's solid, or
// if it would run into something else that stays put.
pub fn held(things: [Thing], direction: Direction) -> List<Bool> {
  claim result.size == things.size
  claim every i in 0..things.size {
    result[i] == (things[i].is_solid or runs_into_held(things, result, i, direction))
  }

  claim (any thing in things { thing.is_solid }) or every stays in result { not stays }

  var is_held = things.map(thing => thing.is_solid)
  loop {
    invariant every i in 0..things.size {
      if things[i].is_solid {
        is_held[i]
      } else if is_held[i] {
        runs_into_held(things, is_held, i, direction)
      }
    }

    blocked = next_blocked(things, is_held, direction) else return is_held
    is_held[blocked] = true
  }
}

fn next_blocked(things: [Thing], is_held: [Bool], direction: Direction) -> Size? {
  require is_held.size == things.size

  for i, thing in things {
    if is_held[i] { continue }
    ahead = thing.area.moved(direction)
    for j, other in things {
      if is_held[j] and ahead.overlaps(other.area) { return i }
    }
  }

  none
}

spec fn runs_into_held(things: [Thing], is_held: [Bool], i: Int, direction: Direction) -> Bool {
  any j in 0..things.size {
    j != i and is_held[j] and things[i].area.moved(direction).overlaps(things[j].area)
  }
}

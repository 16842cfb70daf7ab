// One attempt at a desert, with the steps that have been taken and those that were taken back.
import ./desert { Desert }
import ./grid { Direction }
import ./scene { Scene, stepped_through }
import ./things { Thing }

pub type Walk {
  pub readonly desert: Desert,
  pub readonly steps: List<Direction>,
  pub readonly scenes: List<Scene>,
  pub readonly ahead: List<Direction>,  // The next one to redo comes first.
}
  // However a walk is stepped and rewound, each of its scenes follows from the last by the rules.
  claim @scenes.size == @steps.size + 1 and @scenes[0] == @desert.start
  claim every i, direction in @steps { @scenes[i].after(direction) == @scenes[i + 1] }
  // A step that's redone is never refused.
  claim stepped_through(@scenes[@steps.size], @ahead) is not none

pub fn Walk.new(desert: Desert) -> Walk {
  claim result.desert == desert and result.steps.is_empty() and result.ahead.is_empty()

  Walk { desert, steps: [], scenes: [desert.start], ahead: [] }
}

// At the start, with all of this route ahead. It's none if the rules refuse one of the steps.
pub fn Walk.facing(desert: Desert, route: [Direction]) -> Walk? {
  claim (result is none) == (stepped_through(desert.start, route) is none)
  claim if result is some(walk) {
    walk.desert == desert and walk.steps.is_empty() and walk.ahead == route
  }

  if desert.start.after_route(route) is none { return none }
  Walk { desert, steps: [], scenes: [desert.start], ahead: route }
}

pub fn Walk.now(self) -> read Scene {
  claim @scenes.last() == result

  @scenes[@steps.size]
}

// Does nothing if the step is refused.
pub fn Walk.step(edit self, direction: Direction) {
  claim if old @now().after(direction) is none {
    identical(self, old self)
  } else {
    @steps == old @steps + [direction] and @desert == old @desert
  }

  // Retaking the next step keeps the rest ahead, and any other step drops them.
  claim if old @now().after(direction) is not none {
    if old @ahead.first() == direction { @ahead == (old @ahead)[1..] } else { @ahead.is_empty() }
  }

  next = @now().after(direction) else return
  if @ahead.first() == direction { _ = @ahead.remove(0) } else { @ahead.clear() }
  @steps.push(direction)
  @scenes.push(next)
}

// Goes back to when this many steps had been taken.
pub fn Walk.rewind(edit self, step_count: Int) {
  require 0 <= step_count <= @steps.size
  claim @scenes == (old @scenes)[..step_count + 1]
  claim @steps == (old @steps)[..step_count] and @desert == old @desert

  // No step is thrown away.
  claim @steps + @ahead == old @steps + old @ahead

  proof a_walk_is_a_route(self, step_count, @ahead)
  @ahead = @steps[step_count..] + @ahead
  @steps.truncate(step_count)
  @scenes.truncate(step_count + 1)
}

// Taking a walk's steps again, from any of its scenes, leads to where it is now and on from there.
pub proof fn a_walk_is_a_route(walk: Walk, from: Int, onward: [Direction]) {
  require 0 <= from <= walk.steps.size
  decreases walk.steps.size - from
  claim stepped_through(walk.scenes[from], walk.steps[from..] + onward)
    == stepped_through(walk.now(), onward)

  if from < walk.steps.size { a_walk_is_a_route(walk, from + 1, onward) }
}

pub type Effect = blocked | turned_solid

// The things that the latest step had this effect on, as they are now.
pub fn Walk.just(self, effect: Effect) -> List<Thing> {
  if @steps.is_empty() { return [] }
  var affected = List<Thing>()
  for i, thing in @now().things {
    was = @scenes[@steps.size - 1].things[i]
    applies = match effect {
      :blocked => thing.area == was.area
      :turned_solid => thing.is_solid
    }

    if applies and not was.is_solid { affected.push(thing) }
  }

  affected
}

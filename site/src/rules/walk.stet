// One attempt at a desert, with every step that has been taken so far.
import ./desert { Desert }
import ./grid { Direction }
import ./scene { Scene }
import ./things { Thing }

pub type Walk {
  pub readonly desert: Desert,
  pub readonly steps: List<Direction>,
  pub readonly scenes: List<Scene>,
}
  // However a walk is stepped and rewound, each of its scenes follows from the last by the rules.
  claim @scenes.size == @steps.size + 1 and @scenes[0] == @desert.start
  claim every i, direction in @steps { @scenes[i].after(direction) == @scenes[i + 1] }

pub fn Walk.new(desert: Desert) -> Walk {
  claim result.desert == desert and result.steps.is_empty()

  Walk { desert, steps: [], scenes: [desert.start] }
}

pub fn Walk.now(self) -> read Scene {
  claim @scenes.last() == result

  @scenes[@steps.size]
}

// Does nothing if the step is refused.
pub fn Walk.step(edit self, direction: Direction) {
  claim if old @now().after(direction) is none {
    identical(self, old self)
  } else {
    @steps == old @steps + [direction] and @desert == old @desert
  }

  next = @now().after(direction) else return
  @steps.push(direction)
  @scenes.push(next)
}

// Goes back to when this many steps had been taken.
pub fn Walk.rewind(edit self, step_count: Int) {
  require 0 <= step_count <= @steps.size
  claim @scenes == (old @scenes)[..step_count + 1]
  claim @steps == (old @steps)[..step_count] and @desert == old @desert

  @steps.truncate(step_count)
  @scenes.truncate(step_count + 1)
}

pub type Effect = blocked | turned_solid

// The things that the latest step had this effect on, as they are now.
pub fn Walk.just(self, effect: Effect) -> List<Thing> {
  if @steps.is_empty() { return [] }
  var affected = List<Thing>()
  for i, thing in @now().things {
    was = @scenes[@steps.size - 1].things[i]
    applies = match effect {
      :blocked => thing.area == was.area
      :turned_solid => thing.is_solid
    }

    if applies and not was.is_solid { affected.push(thing) }
  }

  affected
}

// A slow, plain version of the game, written from the README's rules. It calls none of the real
// code, so that a slip there can't hide in both.
import ./grid { Direction }
import ./scene { Outcome, Refusal, Scene }
import ./things { Kind }

pub data Spot { x: Int, y: Int }
pub data Piece { kind: Kind, spots: List<Spot>, is_solid: Bool }
pub data World { width: Int, height: Int, traveler: Spot, pieces: List<Piece>, water: Int }

pub fn World.of(scene: Scene) -> World {
  pieces = scene.things.map(thing => {
    var spots = List<Spot>()
    for y in thing.area.top..=thing.area.bottom {
      for x in thing.area.left..=thing.area.right { spots.push(Spot { x, y }) }
    }

    Piece { kind: thing.kind, spots, is_solid: thing.is_solid }
  })

  World {
    width: scene.ground.right + 1,
    height: scene.ground.bottom + 1,
    traveler: Spot { x: scene.traveler.x, y: scene.traveler.y },
    pieces,
    water: scene.water,
  }
}

fn Spot.toward(self, direction: Direction) -> Spot {
  match direction {
    :north => Spot { x: @x, y: @y - 1 }
    :east => Spot { x: @x + 1, y: @y }
    :south => Spot { x: @x, y: @y + 1 }
    :west => Spot { x: @x - 1, y: @y }
  }
}

fn is_in_reach(spots: [Spot], traveler: Spot) -> Bool {
  spots.any(spot => (spot.x - traveler.x).abs() + (spot.y - traveler.y).abs() == 1)
}

pub fn World.outcome(self) -> Outcome {
  for piece in @pieces {
    if piece.kind == :oasis and is_in_reach(piece.spots, @traveler) { return :arrived }
  }

  if @water > 0 { :walking } else { :parched }
}

pub fn World.refusal(self, direction: Direction) -> Refusal? {
  target = @traveler.toward(direction)
  if @outcome() != :walking { return :walk_is_over }
  if not (0 <= target.x < @width and 0 <= target.y < @height) { return :soft_sand }
  for piece in @pieces {
    if piece.is_solid and piece.spots.has(target) { return :in_the_way(piece.kind) }
  }

  none
}

// This looks ahead from each mirage, where the rules work back from the rocks.
fn World.is_stuck(self, which: Int, direction: Direction) -> Bool {
  if @pieces[which].is_solid { return true }
  for spot in @pieces[which].spots {
    ahead = spot.toward(direction)
    for other, piece in @pieces {
      if other != which and piece.spots.has(ahead) and @is_stuck(other, direction) { return true }
    }
  }

  false
}

pub fn World.after(self, direction: Direction) -> World? {
  if @refusal(direction) is not none { return none }
  var next = World { ..self, traveler: @traveler.toward(direction), water: @water - 1 }
  for which in 0..@pieces.size {
    edit piece = next.pieces[which]
    if not @is_stuck(which, direction) {
      for edit spot in piece.spots { spot = spot.toward(direction) }
    }

    if not piece.is_solid and is_in_reach(piece.spots, next.traveler) {
      piece.is_solid = true
      if piece.kind == :well { next.water += 5 }
    }
  }

  next
}

// The fewest steps that reach the oasis, or none if no route does. It gives up on nothing, however
// hopeless, and takes no short cut but to pass over a world that it has already met with as much
// water.
pub fn World.fewest_steps(self) -> Int? {
  var worlds: List<World> = [self], most_water = Map<World, Int>(), step_count = 0
  while not worlds.is_empty() {
    if worlds.any(world => world.outcome() == :arrived) { return step_count }
    var onward = List<World>()
    for world in worlds {
      for direction in Direction.all {
        next = world.after(direction) else continue
        edit most = most_water.get_or_insert(World { ..next, water: 0 }, -1)
        if next.water <= most { continue }
        most = next.water
        onward.push(next)
      }
    }

    worlds = onward
    step_count += 1
  }

  none
}

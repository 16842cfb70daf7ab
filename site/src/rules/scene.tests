import ./samples { route_of, scene_of }

fn walked(picture: Str, letters: Str, water: Int = 20) -> Scene {
  scene_of(picture, water).after_route(route_of(letters)) else panic("a step was refused")
}

fn columns(scene: Scene) -> List<Int> { scene.things.map(thing => thing.area.left) }

test "with nothing behind it, the oasis retreats past the edge and comes back" {
  expect columns(walked("@ . o .", "EEE")) == [5]
  expect columns(walked("@ . o .", "EEEWW")) == [3]
}

test "a rock stops the oasis, and getting beside it ends the walk" {
  expect walked("@ . . o . #", "EE").outcome() == :walking
  scene = walked("@ . . o . #", "EEE")
  expect columns(scene) == [4, 5] and scene.outcome() == :arrived
  expect scene.refusal(:west) == :walk_is_over
}

test "only the near end of a chain turns solid, and it's then a backstop for the rest" {
  scene = walked("@ . p p p #", "EW")
  expect columns(scene) == [2, 3, 4, 5]
  expect scene.things.map(thing => thing.is_solid) == [true, false, false, true]
}

test "a corner is beyond arm's reach" {
  expect walked("@ . . .\n. . o #", "E").solid_count(:oasis) == 0
  expect walked("@ . . .\n. . o #", "EE").outcome() == :arrived
}

test "the traveler can't leave the ground, or walk into anything solid" {
  scene = walked("@ . p #", "E")
  expect scene.refusal(:north) == :soft_sand
  expect scene.refusal(:east) == :in_the_way(:palm)
  expect scene.refusal(:west) is none
}

test "the last sip is enough, and one fewer isn't" {
  expect walked("@ . . o #", "EE", water: 2).outcome() == :arrived
  expect walked("@ . . o #", "E", water: 1).outcome() == :parched
  expect walked("@ . . o #", "E", water: 1).after(:east) is none
}

test "a well gives five sips, once, even if it's reached on the last one" {
  expect walked("@ . w #", "E", water: 1).water == 5
  expect walked("@ . w #", "EWE", water: 1).water == 3
  expect walked(". w #\n@ . .\n. w #", "E", water: 1).water == 10
}

// The model works on bare cells, and looks ahead from each mirage where the rules work back from
// the rocks.
data Piece { cells: List<Cell>, is_solid: Bool }

fn piece_of(thing: Thing) -> Piece {
  var cells = List<Cell>()
  for y in thing.area.top..=thing.area.bottom {
    for x in thing.area.left..=thing.area.right { cells.push(Cell { x, y }) }
  }

  Piece { cells, is_solid: thing.is_solid }
}

fn is_stuck(piece: Piece, pieces: [Piece], direction: Direction) -> Bool {
  if piece.is_solid { return true }
  ahead = piece.cells.map(cell => cell.moved(direction))
  in_front = pieces.filter(other => other != piece and ahead.any(cell => other.cells.has(cell)))
  in_front.any(other => is_stuck(other, pieces, direction))
}

fn model_step(pieces: [Piece], traveler: Cell, direction: Direction) -> List<Piece> {
  pieces.map(piece => {
    stays = is_stuck(piece, pieces, direction)
    cells = piece.cells.map(cell => if stays { cell } else { cell.moved(direction) })
    is_touched = Direction.all.any(side => cells.has(traveler.moved(side)))
    Piece { cells, is_solid: piece.is_solid or is_touched }
  })
}

type Position = Int where 0 <= it <= 5
type Span = Int where 1 <= it <= 3
data Placing { x: Position, y: Position, length: Span, is_upright: Bool, is_solid: Bool }

fn scattered(placings: [Placing]) -> Scene {
  var scene =
    walked(". . . . . .\n. . . . . .\n. . @ . . .\n. . . . . .\n. . . . . .", "", water: 999)
  for placing in placings {
    (width, height) = if placing.is_upright {
      (1, Int(placing.length))
    } else {
      (Int(placing.length), 1)
    }

    area = Area.at(Cell { x: placing.x, y: placing.y }, width, height)
    things = scene.things + [Thing { kind: :wall, area, is_solid: placing.is_solid }]
    scene = Scene(scene.ground, scene.traveler, things, scene.water) else continue
  }

  scene
}

test "steps match a plain model" (placings: List<Placing>, route: List<Direction>) {
  var scene = scattered(placings)
  var pieces = scene.things.map(piece_of)
  for direction in route {
    scene = scene.after(direction) else continue
    pieces = model_step(pieces, scene.traveler, direction)
    expect scene.things.map(piece_of) == pieces
  }
}

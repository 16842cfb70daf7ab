import ./grid { Cell }

fn palm(x: Int, y: Int) -> Thing { Thing { kind: :palm, area: Area.at(Cell { x, y }) } }
fn rock(x: Int, y: Int) -> Thing { Thing { ..palm(x, y), kind: :rock, is_solid: true } }

expect held([], :east) == []

test "a rock holds a whole chain, in whatever order it's listed, but not across a gap" {
  things = [palm(2, 0), palm(4, 0), palm(0, 0), rock(5, 0), palm(3, 0)]
  expect held(things, :east) == [true, true, false, true, true]
}

test "a chain is free to leave a rock, or to slide past it" {
  away = each(Direction.west, Direction.north, Direction.south)
  expect held([palm(3, 0), palm(4, 0), rock(5, 0)], away) == [false, false, true]
}

test "a mirage slides past a blocked one that only touches its side" {
  expect held([palm(0, 0), palm(0, 1), rock(1, 0)], :east) == [true, false, true]
}

test "a wall that's caught by one end holds what's behind the other" {
  wall = Thing { kind: :wall, area: Area.at(Cell { x: 1, y: 0 }, height: 3) }
  expect held([palm(0, 2), palm(2, 2), wall, rock(2, 0)], :east) == [true, false, true, true]
}

const wall = Area.at(Cell { x: 2, y: 1 }, width: 3)

expect wall == Area { left: 2, top: 1, right: 4, bottom: 1 }
expect wall.moved(:north) == Area { left: 2, top: 0, right: 4, bottom: 0 }
expect wall.moved(:east) == Area { left: 3, top: 1, right: 5, bottom: 1 }
expect wall.cells().map(cell => (cell.x, cell.y)) == [(2, 1), (3, 1), (4, 1)]
expect wall.joined(Area.at(Cell { x: -1, y: 3 })) == Area { left: -1, top: 1, right: 4, bottom: 3 }
expect wall.distance(Cell { x: 7, y: -1 }) == 5

test "a cell is beside an area if one step leads into it" {
  cell = Cell { x: each(0..7), y: each(-1..4) }
  leads_in = Direction.all.any(direction => wall.has(cell.moved(direction)))
  expect wall.is_beside(cell) == (leads_in and not wall.has(cell))
}

test "areas overlap if they share a cell" {
  top = Cell { x: each(0..7), y: each(-2..4) }
  shares_a_cell = wall.has(top) or wall.has(top.moved(:south))
  expect wall.overlaps(Area.at(top, height: 2)) == shares_a_cell
}

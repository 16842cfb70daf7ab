// The squares that a desert is measured in. x grows to the east, and y to the south.
import json { Json }

pub table Direction | dx: Int | dy: Int {
  north             | 0       | -1
  east              | 1       | 0
  south             | 0       | 1
  west              | -1      | 0
}

Direction is Json

pub data Cell { x: Int, y: Int }

pub fn Cell.moved(self, direction: Direction) -> Cell {
  claim match direction {
    :north => result.x == @x and result.y == @y - 1
    :east => result.x == @x + 1 and result.y == @y
    :south => result.x == @x and result.y == @y + 1
    :west => result.x == @x - 1 and result.y == @y
  }

  Cell { x: @x + direction.dx, y: @y + direction.dy }
}

// A rectangle of cells, which includes all four of its edges.
pub data Area { left: Int, top: Int, right: Int, bottom: Int } where left <= right and top <= bottom

pub fn Area.at(corner: Cell, width: Int = 1, height: Int = 1) -> Area {
  require width > 0 and height > 0

  Area { left: corner.x, top: corner.y, right: corner.x + width - 1, bottom: corner.y + height - 1 }
}

pub fn Area.width(self) -> Int { @right - @left + 1 }
pub fn Area.height(self) -> Int { @bottom - @top + 1 }

pub fn Area.has(self, cell: Cell) -> Bool {
  @left <= cell.x <= @right and @top <= cell.y <= @bottom
}

pub fn Area.overlaps(self, other: Area) -> Bool {
  // Areas overlap exactly when they share a cell, and then this corner is one that they share.
  spec corner = Cell { x: max(@left, other.left), y: max(@top, other.top) }
  claim if result { @has(corner) and other.has(corner) }
  claim result or every cell: Cell { not (@has(cell) and other.has(cell)) }

  @left <= other.right and other.left <= @right and @top <= other.bottom and other.top <= @bottom
}

pub fn Area.moved(self, direction: Direction) -> Area {
  // Both corners move just as the traveler would, so the area keeps its shape.
  claim Cell { x: result.left, y: result.top } == Cell { x: @left, y: @top }.moved(direction)
  claim Cell { x: result.right, y: result.bottom }
    == Cell { x: @right, y: @bottom }.moved(direction)

  (dx, dy) = (direction.dx, direction.dy)
  Area { left: @left + dx, top: @top + dy, right: @right + dx, bottom: @bottom + dy }
}

// Row by row, from the north-west corner.
pub fn Area.cells(self) -> List<Cell> {
  width = @width()
  List.filled_by(width * @height(), i => Cell { x: @left + i % width, y: @top + i / width })
}

// The smallest area that covers both.
pub fn Area.joined(self, other: Area) -> Area {
  Area {
    left: min(@left, other.left),
    top: min(@top, other.top),
    right: max(@right, other.right),
    bottom: max(@bottom, other.bottom),
  }
}

// How many steps it is from the cell to the nearest part of the area.
pub fn Area.distance(self, cell: Cell) -> Int {
  claim (result == 0) == @has(cell)

  max(0, max(@left - cell.x, cell.x - @right)) + max(0, max(@top - cell.y, cell.y - @bottom))
}

// Arm's reach is one step, so a corner doesn't count.
pub fn Area.is_beside(self, cell: Cell) -> Bool {
  claim result == (@distance(cell) == 1)
  claim result == (not @has(cell) and any way: Direction { @has(cell.moved(way)) })

  if @top <= cell.y <= @bottom { return follows(cell.x, @left) or follows(@right, cell.x) }
  @left <= cell.x <= @right and (follows(cell.y, @top) or follows(@bottom, cell.y))
}

// Comparing first means that the sum can't overflow, so claims may rely on the answer.
fn follows(first: Int, second: Int) -> Bool { first < second and first + 1 == second }

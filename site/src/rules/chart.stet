// Reads a scene from a picture in text, with a space between its cells:
//
//     @ the traveler    # a rock    p a palm    w a well    o the oasis    . bare ground
//
// A run of - across, or of | down, is one wall. Only the rocks start out solid.
import ./grid { Area, Cell, Direction }
import ./scene { Scene }
import ./things { Kind, Thing }

table kind_of(mark: u8) -> Kind? {
  '#'        => :rock
  'p'        => :palm
  '-' or '|' => :wall
  'w'        => :well
  'o'        => :oasis
  else       => none
}

table direction_of(letter: u8) -> Direction? {
  'N'  => :north
  'E'  => :east
  'S'  => :south
  'W'  => :west
  else => none
}

table letter_of(direction: Direction) -> u8 {
  :north => 'N'
  :east  => 'E'
  :south => 'S'
  :west  => 'W'
}

// Returns none if the picture is ragged, has an unknown mark, or isn't a valid scene.
pub fn read_scene(picture: Str, water: Int) -> Scene? {
  rows = picture.lines().map(line => line.replace(" ", ""))
  width = (try rows.first()).size
  if width == 0 or rows.any(row => row.size != width) { return none }

  var travelers = List<Cell>(), things = List<Thing>()
  for y, row in rows {
    for x, mark in row.bytes {
      cell = Cell { x, y }
      if mark == '@' {
        travelers.push(cell)
      } else if mark != '.' and not things.any(thing => thing.area.has(cell)) {
        kind = try kind_of(mark)
        things.push(Thing { kind, area: area_from(rows, cell), is_solid: kind == :rock })
      }
    }
  }

  [traveler] = travelers else return none
  Scene(Area.at(Cell { x: 0, y: 0 }, width, rows.size), traveler, things, water)
}

// The area of the thing whose first mark is at this cell.
fn area_from(rows: [Text], corner: Cell) -> Area {
  match rows[corner.y][corner.x] {
    '-' => Area.at(corner, width: run_length(rows, corner, :east))
    '|' => Area.at(corner, height: run_length(rows, corner, :south))
    else => Area.at(corner)
  }
}

fn run_length(rows: [Text], from: Cell, direction: Direction) -> Int {
  next = from.moved(direction)
  is_inside = next.y < rows.size and next.x < rows[next.y].size
  goes_on = is_inside and rows[next.y][next.x] == rows[from.y][from.x]
  if goes_on { 1 + run_length(rows, next, direction) } else { 1 }
}

// Reads a route such as "EENW".
pub fn read_route(letters: Str) -> List<Direction>? {
  route = letters.bytes.filter_map(direction_of)
  if route.size == letters.size { route } else { none }
}

pub fn write_route(route: [Direction]) -> Text {
  claim read_route(result) == route

  var letters = ""
  for direction in route { letters.push(letter_of(direction)) }
  letters
}

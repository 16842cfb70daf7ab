// A desert that a player has drawn. Its code goes in a link. That has a letter for each cell, and
// then a hyphen and a number if the author has filled the canteen.
import ./chart
import ./desert { Desert }
import ./grid { Area, Cell }
import ./provision { provision }
import ./scene { Scene }
import ./search { shortest_route }

pub table Piece | label: Str    | letter: Char | mark: Char {
  rock          | "Rock"        | 'r'          | '#'
  palm          | "Palm"        | 'p'          | 'p'
  well          | "Well"        | 'w'          | 'w'
  wall_across   | "Wall across" | 'a'          | '-'
  wall_down     | "Wall down"   | 'd'          | '|'
  oasis         | "Oasis"       | 'o'          | 'o'
  traveler      | "Traveler"    | 't'          | '@'
  bare          | "Bare ground" | '0'          | '.'
}

pub const ground = Area.at(Cell { x: 0, y: 0 }, width: 7, height: 6)

// These keep the search for a route to a few seconds, whatever a link holds.
pub const most_things = 12
pub const most_water = 30
const patience = 30_000

pub type Sips = Int where 1 <= it <= most_water

// The canteen is Automatic if it's none. The scene has all the water that a route may use.
pub type Sketch { pieces: List<Piece>, pub readonly canteen: Sips?, pub readonly scene: Scene }
  claim @scene.water == (@canteen else 30)

pub type Objection = garbled | occupied | within_reach | crowded

fn Sketch.of(take pieces: List<Piece>, canteen: Sips?) -> Sketch {
  if pieces.size != ground.cells().size { fail Objection.garbled }
  for needed in [Piece.oasis, Piece.traveler] {
    if pieces.count(piece => piece == needed) != 1 { fail Objection.occupied }
  }

  rows = pieces.chunks(ground.width()).map(row => row.map(piece => "{piece.mark}").join(" "))
  water = canteen else most_water
  scene = chart.read_scene(rows.join("\n"), water) else fail Objection.within_reach
  if scene.things.size > most_things { fail Objection.crowded }
  Sketch { pieces, canteen, scene }
}

pub fn Sketch.read(code: Str) -> Sketch? {
  // Whatever follows the first hyphen is the number in plain digits, and with none it's Automatic.
  claim if result is some(sketch) {
    match sketch.canteen {
      some(sips) => code.cut('-').1 is some(digits) and digits.bytes == signed_decimal(sips)
      none => not code.has('-')
    }
  }

  (letters, ending) = code.cut('-')
  canteen: Sips? = if ending is some(digits) { try read_sips(digits) } else { none }
  var pieces = List<Piece>()
  for letter in letters.chars {
    pieces.push(try Piece.all.first_where(it => it.letter == letter))
  }

  Sketch.of(pieces, canteen) catch _ { return none }
}

// A number has only one spelling, or its desert would have several bests and kept walks.
fn read_sips(digits: Str) -> Sips? {
  sips = try Sips.of(try digits.to_int())
  if digits == "{sips}" { sips } else { none }
}

pub fn Sketch.code(self) -> Text {
  letters = @pieces.map(piece => "{piece.letter}").join("")
  if @canteen is some(sips) { "{letters}-{sips}" } else { letters }
}

pub fn Sketch.starter() -> Sketch {
  code = ["0000000", "0000000", "t00o000", "000000r", "0000000", "0000000"].join("")
  Sketch.read(code) else panic("the starter is faulty")
}

pub fn Sketch.at(self, cell: Cell) -> Piece { @pieces[position_of(cell)] }

fn position_of(cell: Cell) -> Int { cell.y * ground.width() + cell.x }

// There's one traveler and one oasis, so those are moved. Any other piece is added, or taken away
// if it's there already.
pub fn Sketch.after_placing(self, piece: Piece, cell: Cell) -> Sketch {
  claim if succeeds { result.canteen == @canteen }

  is_unique = piece is :oasis | :traveler
  var pieces =
    @pieces.map(old_piece => if is_unique and old_piece == piece { :bare } else { old_piece })
  pieces[position_of(cell)] = if @at(cell) == piece and not is_unique { :bare } else { piece }
  Sketch.of(pieces, @canteen)
}

pub fn Sketch.with_canteen(self, canteen: Sips?) -> Sketch {
  claim result.canteen == canteen and result.pieces == @pieces

  Sketch.of(@pieces, canteen) catch _ { panic("these pieces made a sketch before") }
}

pub fn Sketch.desert(self) -> Desert? {
  // A drawing is only ever turned down because no route was found.
  claim (result is not none) == (shortest_route(@scene, patience) is :route(_))

  // A number is packed exactly, and Automatic packs what the route needs, with sips to spare. A
  // link with no number relies on that rule, so the search's limit is spelled out again here.
  claim if @canteen is none {
    result == provision(@scene, 30_000)
  } else {
    if result is some(desert) { desert.start == @scene }
  }

  if @canteen is none { return provision(@scene, patience) }
  :route(route) = shortest_route(@scene, patience) else return none
  Desert(@scene, route) else panic("the search is faulty")
}

import ./model { World }

fn placed(piece: Piece, x: Int, y: Int) -> Sketch {
  Sketch.starter().after_placing(piece, Cell { x, y })
}

expect Sketch.starter().desert()?.route.size == 5
expect placed(:rock, 6, 3).desert() is none
expect placed(:oasis, 4, 3).code() == "00000000000000t0000000000o0r00000000000000"
expect placed(:oasis, 3, 2) == Sketch.starter()
expect placed(:palm, 3, 2) fails Objection.occupied
expect placed(:traveler, 3, 2) fails Objection.occupied
expect placed(:palm, 1, 2) fails Objection.within_reach
expect placed(:rock, 1, 2).at(Cell { x: 1, y: 2 }) == :rock

test "a drawing can be played if a full canteen is enough, even with nothing to spare" {
  (code, step_count) = each(
    ("0000000t0p000000000r000000000000o000r00000", 27),
    ("t0p0000000000r00000o00r0000000000000000000", 28),
    ("o00pr0000000000000000000t0000000000r000000", 29),
    ("0000000r000000000000000p000t000r0000o00000", 30),
  )
  desert = Sketch.read(code)?.desert() else panic("the drawing was refused")
  expect desert.route.size == step_count and desert.start.water == 30
}

// Its shortest route is 31 steps.
expect Sketch.read("0r00p00000000o000000000000000000t00000000r") is some(sketch)
  and sketch.desert() is none

// Going straight east takes four steps. Going by the well takes six, and needs only one sip.
const past_a_well = "00000000000000t00o00r0000000w000000r000000"

fn desert_of(code: Str) -> Desert? {
  (Sketch.read(code) else panic("the code is faulty")).desert()
}

test "a number is the water at the start, and the route is the shortest on that water" {
  sips = each(1..=30)
  desert = desert_of("{past_a_well}-{sips}") else panic("the drawing was refused")
  expect desert.start.water == sips and desert.route.size == if sips < 4 { 6 } else { 4 }
}

test "a number that's too small for any route makes no desert" {
  expect desert_of("{Sketch.starter().code()}-4") is none
  expect desert_of("{Sketch.starter().code()}-5")?.route.size == 5
}

type FewSips = Int where 1 <= it <= 7

test "on a tight canteen, a drawing's route agrees with the plain model" (
  placings: [(Piece, u8); 4],
  sips: FewSips,
) {
  var sketch = Sketch.read("{past_a_well}-{sips}") else panic("the code is faulty")
  for (piece, at) in placings {
    sketch = sketch.after_placing(piece, ground.cells()[Int(at) % 42]) catch _ { continue }
  }

  world = World { ..World.of(sketch.scene), water: sips }
  if sketch.desert() is some(desert) {
    expect World.of(desert.start) == world and world.fewest_steps() == desert.route.size
  } else {
    expect shortest_route(sketch.scene, patience) == :gave_up or world.fewest_steps() is none
  }
}

test "a code may end only in a hyphen and a plain number from 1 to 30" {
  ending =
    each("-", "-0", "-31", "-07", "-x", "-12-12", "--7", "-+7", "- 7", "-7 ", "-7.0", "-٧", "7")
  expect Sketch.read(past_a_well + ending) is none
}

expect Sketch.read(each("-7", "7-{past_a_well}", "{past_a_well}-18446744073709551623")) is none

test "wall pieces in a line make one wall" {
  sketch = placed(:wall_down, 5, 0).after_placing(:wall_down, Cell { x: 5, y: 1 })
  expect sketch.scene.things[0].area == Area { left: 5, top: 0, right: 5, bottom: 1 }
}

test "a code is refused if it's cut short, misspelled, crowded, or lacks a traveler or an oasis" {
  code = Sketch.starter().code()
  expect Sketch.read(each("", "to")) is none
  for (from, to) in [("r", ""), ("r", "é"), ("r", "o"), ("t", "0"), ("o", "0"), ("0", "r")] {
    expect Sketch.read(code.replace(from, to)) is none
  }
}

test "whatever is drawn can be read back from its code" (
  placings: List<(Piece, u8)>,
  canteen: Sips?,
) {
  var sketch = Sketch.starter().with_canteen(canteen)
  for (piece, at) in placings {
    sketch = sketch.after_placing(piece, ground.cells()[Int(at) % 42]) catch _ { continue }
  }

  expect Sketch.read(sketch.code()) == sketch and sketch.canteen == canteen
}

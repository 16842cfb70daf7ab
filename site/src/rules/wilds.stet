// Uncharted deserts. Things are scattered at random until they happen to make a good puzzle.
import random { Rng }
import ./desert { Desert }
import ./grid { Area, Cell }
import ./journey { Hour, Level }
import ./provision { has_spare_sips, provision }
import ./scene { Scene }
import ./things { Kind, Thing }

const ground = Area.at(Cell { x: 0, y: 0 }, width: 7, height: 6)
const fewest_steps = 11
const most_water = 20

// It's quicker to scatter things again than to search one layout for long.
const patience = 1500

const moods = ["Whispering", "Amber", "Forgotten", "Singing", "Patient", "Glass", "Crooked"]
const lands = ["Flats", "Reach", "Basin", "Waste", "Hollow", "Sands", "Crossing", "Pan", "Mile"]

// A seed always gives the same desert, so a link to one can be shared.
pub fn level(seed: Int) -> Level {
  claim result.desert.has_no_shorter_route() and result.desert.route.size >= 11

  Level {
    hour: Hour.all[seed.floor_mod(Hour.all.size)],
    title: "The {moods[seed.floor_mod(moods.size)]} {lands[seed.floor_mod(lands.size)]}",
    note: "Nobody has charted this desert, but there is a way to the water.",
    desert: discover(seed),
  }
}

fn discover(seed: Int) -> Desert {
  claim result.has_no_shorter_route() and result.route.size >= 11

  var rng = random.new(seed)
  loop {
    desert = provision(scatter(edit rng), patience) else continue
    if desert.route.size < fewest_steps or not has_spare_sips(desert) { continue }
    if makes_a_backstop(desert) { return desert }
  }
}

// Whether the route turns something solid before its last step.
fn makes_a_backstop(desert: Desert) -> Bool {
  late = desert.start.after_route(desert.route[..desert.route.size - 1])
    else panic("a desert's route always works")
  late.things.any(thing => thing.is_solid and thing.kind != :rock)
}

fn scatter(edit rng: Rng) -> Scene {
  var kinds: List<Kind> = [:oasis, :rock, :rock]
  if rng.chance(0.5) { kinds.push(:rock) }
  for _ in 0..2 + rng.below(2) { kinds.push([Kind.palm, Kind.wall, Kind.well][rng.below(3)]) }

  // A layout is thrown away if things overlap, or if a mirage starts within reach.
  loop {
    things = kinds.map(kind => placed(kind, edit rng))
    traveler = Cell { x: rng.below(ground.width()), y: rng.below(ground.height()) }
    if Scene(ground, traveler, things, most_water) is some(scene) { return scene }
  }
}

fn placed(kind: Kind, edit rng: Rng) -> Thing {
  length = if kind == :wall { 2 + rng.below(2) } else { 1 }
  (width, height) = if rng.chance(0.5) { (length, 1) } else { (1, length) }
  x = rng.below(ground.width() - width + 1)
  y = rng.below(ground.height() - height + 1)
  Thing { kind, area: Area.at(Cell { x, y }, width, height), is_solid: kind == :rock }
}

// Where some links lead. People have shared links, and their logbooks are kept by these names, so
// if a test of these fails, mend the code and leave the pins as they are.
import ./journey { Hour }
import ./place { Place }
import ./samples { scene_of }
import ./scene { Scene }
import ./things { Thing }

pub data Pin { name: Text, title: Text, hour: Hour, water: Int, fewest_steps: Int, picture: Text }

pub const pins: List<Pin> = [
  Pin {
    name: "wild-1",
    title: "The Amber Reach",
    hour: :noon,
    water: 11,
    fewest_steps: 13,
    picture: """
      . . - - - . .
      . . # # . . .
      . . . . . . .
      . . . . . . w
      . . . . . . .
      . . . o . . @
      """,
  },
  Pin {
    name: "wild-2",
    title: "The Forgotten Basin",
    hour: :dusk,
    water: 14,
    fewest_steps: 11,
    picture: """
      . . . . . . p
      . . . . # @ .
      . . . # | . .
      . . . . | o .
      # . . | | . .
      . . . | . . .
      """,
  },
  Pin {
    name: "wild-3",
    title: "The Singing Waste",
    hour: :night,
    water: 14,
    fewest_steps: 11,
    picture: """
      . . . . . . .
      . . w . . . .
      . . . . . . w
      . . . . . . .
      . # # . o # @
      . . . p . . .
      """,
  },
  // On its way, this seed passes over a layout whose route leaves too little to spare.
  Pin {
    name: "wild-8",
    title: "The Amber Mile",
    hour: :dawn,
    water: 14,
    fewest_steps: 11,
    picture: """
      . . . p # # .
      # . @ . . o .
      . . . . . . .
      . p . . . . .
      w . . . . . .
      . . . . . . .
      """,
  },
  Pin {
    name: "wild-999999",
    title: "The Whispering Flats",
    hour: :night,
    water: 15,
    fewest_steps: 12,
    picture: """
      # . . . . o .
      . . . . . . .
      . . . p . p .
      . . . . @ . .
      . . . . . . .
      . # # . . . .
      """,
  },
  Pin {
    name: "2027-01-09",
    title: "The Crooked Waste",
    hour: :noon,
    water: 9,
    fewest_steps: 11,
    picture: """
      . . . . . . .
      . . o w . . .
      @ . . . . . .
      # . . . . . .
      . w . . . . .
      . . . . . # .
      """,
  },
  Pin {
    name: "2028-02-29",
    title: "The Patient Pan",
    hour: :noon,
    water: 14,
    fewest_steps: 11,
    picture: """
      | . o . . . .
      | . . @ . . .
      . . . . . . #
      . . . . p . .
      . . . . . . .
      . . . # . . .
      """,
  },
  Pin {
    name: "drawn-00000000p0r000t00o00r00w0000aa0000d000000d",
    title: "Lines in the Sand",
    hour: :dusk,
    water: 7,
    fewest_steps: 4,
    picture: """
      . . . . . . .
      . p . # . . .
      @ . . o . . #
      . . w . . . .
      - - . . . . |
      . . . . . . |
      """,
  },
]

// A chart lists its things row by row, and a seed in the order that it placed them.
fn in_rows(scene: Scene) -> List<Thing> {
  scene.things.sorted_by(thing => (thing.area.top, thing.area.left))
}

test "a link leads to the desert that it always has" {
  set_time_limit(120s)
  pin = pins[each(0..pins.size)]
  level = Place.named(pin.name)?.level() else panic("the link leads nowhere")
  (start, pinned) = (level.desert.start, scene_of(pin.picture, pin.water))
  expect (level.title, level.hour) == (pin.title, pin.hour)
  expect (start.ground, start.traveler, start.water)
    == (pinned.ground, pinned.traveler, pinned.water)
  expect in_rows(start) == in_rows(pinned)
  expect level.desert.route.size == pin.fewest_steps
}

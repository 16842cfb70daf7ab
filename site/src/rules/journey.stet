// The twenty deserts of the journey, in order. Each one's route is the shortest that there is.
import ./chart
import ./desert { Desert }

pub table Hour | title: Str {
  dawn         | "Dawn"
  noon         | "Noon"
  dusk         | "Dusk"
  night        | "Night"
}

pub data Level { hour: Hour, title: Text, note: Text, desert: Desert }

// This runs in the build, so a desert whose route doesn't work stops the page from being built.
fn charted(water: Int, letters: Str, picture: Str) -> Desert {
  start = chart.read_scene(picture, water) else panic("the chart is faulty")
  route = chart.read_route(letters) else panic("the route is faulty")
  Desert(start, route) else panic("the route doesn't reach the oasis")
}

pub const levels: List<Level> = [
  Level {
    hour: :dawn,
    title: "First Light",
    note: "The oasis backs away as you come. Walk east until the rock stops it.",
    desert: charted(
      9,
      "EEEE",
      """
        . . . . . . .
        . . . . . . .
        @ . . o . . #
        . . . . . . .
        . . . . . . .
        """,
    ),
  },
  Level {
    hour: :dawn,
    title: "Out of Line",
    note: "A mirage copies every step, even sideways. Line it up with the rock.",
    desert: charted(
      12,
      "NNEEEE",
      """
        . . . . . . .
        . . . . . . #
        . . . . . . .
        @ . . o . . .
        . . . . . . .
        """,
    ),
  },
  Level {
    hour: :dawn,
    title: "Two Stones",
    note: "Close the gap one way, and then the other.",
    desert: charted(
      14,
      "NNNSWWWW",
      """
        . . # . . . .
        . . . . . . .
        # . o . . . .
        . . . . . . .
        . . . . . . @
        """,
    ),
  },
  Level {
    hour: :dawn,
    title: "A Palm of Your Own",
    note: "Whatever you get beside turns solid. Catch the palm, and use it as a rock.",
    desert: charted(
      13,
      "EENNEES",
      """
        . . . . . . .
        . . . . . . .
        . . . . . . .
        . . @ . p . #
        . o . . . . .
        """,
    ),
  },
  Level {
    hour: :dawn,
    title: "There and Back",
    note: "Make a backstop, then walk away to draw the oasis in front of it.",
    desert: charted(
      16,
      "WWWEEESWWW",
      """
        . . . . . . .
        . . . . . . .
        . . o . . . .
        # . p . . @ .
        . # . . . . .
        """,
    ),
  },
  Level {
    hour: :noon,
    title: "Caravan",
    note: "A blocked mirage blocks the one behind it.",
    desert: charted(
      12,
      "NNNEEEE",
      """
        . . . . . . #
        . . . . . . .
        . . . . . . .
        . . . o p . .
        @ . . . . . .
        """,
    ),
  },
  Level {
    hour: :noon,
    title: "The Old Wall",
    note: "Touch any part of a wall, and all of it turns solid.",
    desert: charted(
      16,
      "EEEWWWSSEEE",
      """
        . . . . . . .
        . . . o . . .
        . @ . | . . .
        . . # | . . .
        . . . | . . #
        """,
    ),
  },
  Level {
    hour: :noon,
    title: "The Long Arm",
    note: "Catch a wall by one end, and its other end holds too.",
    desert: charted(
      12,
      "EENWNEEE",
      """
        . . . . . . #
        . . . . | . .
        @ . . . | . .
        . . . o . . .
        . . . . . . .
        """,
    ),
  },
  Level {
    hour: :noon,
    title: "Twice Useful",
    note: "One wall can serve as a mirage, and again as stone.",
    desert: charted(
      15,
      "NEEEEESSENN",
      """
        . . | . . . .
        . o | . . . #
        . . | . . . .
        @ . . . . . .
        . . . . . . .
        """,
    ),
  },
  Level {
    hour: :noon,
    title: "Ruins",
    note: "Two walls and two rocks. Which wall should be real?",
    desert: charted(
      19,
      "EEESWWWSEEWWWNN",
      """
        . . . o | . .
        # . . . | . .
        . . . . . . .
        . @ . . | . .
        . . . . | . .
        . . . . | . #
        """,
    ),
  },
  Level {
    hour: :dusk,
    title: "Sweet Water",
    note: "Your canteen won't last. Get beside a well for five more sips.",
    desert: charted(
      7,
      "SWWWNNWSS",
      """
        . . . . . . .
        . . . . . @ .
        . . . . . . .
        . # w . . . o
        . . # . . . .
        """,
    ),
  },
  Level {
    hour: :dusk,
    title: "Stepping Stones",
    note: "The rock holds the well. What could the well hold?",
    desert: charted(
      12,
      "NNNEEWSESSENN",
      """
        . . . . . . .
        . . . . . . .
        . . . . . # .
        o . . . . # .
        . . p . . # .
        . @ . w . . .
        """,
    ),
  },
  Level {
    hour: :dusk,
    title: "Twin Wells",
    note: "You'll need to drink from both.",
    desert: charted(
      7,
      "SSWSEEENWWSWSE",
      """
        . . . o . . .
        . . @ . . . .
        . . . . w . .
        . . . . . . w
        . . . . . . .
        . . . . # . #
        """,
    ),
  },
  Level {
    hour: :dusk,
    title: "The Long Way Round",
    note: "Where you leave a well matters as much as what's in it.",
    desert: charted(
      9,
      "ENWSEEESSWWWWEEN",
      """
        . . . . . # .
        o . . . w . .
        . . . . w . .
        . # . @ . . .
        . . . . . # .
        . . . . . . .
        """,
    ),
  },
  Level {
    hour: :dusk,
    title: "Caravanserai",
    note: "Begin with the palm, though it looks far from everything.",
    desert: charted(
      16,
      "WNEEEEENNWWWEEESSS",
      """
        . . # . . . . .
        . . . p . . # .
        . . . . . . . .
        . . . @ . . . .
        | w . . . . . .
        | o . . . . . #
        """,
    ),
  },
  Level {
    hour: :night,
    title: "Moonrise",
    note: "One palm leads to another.",
    desert: charted(
      18,
      "WWWNNEESWWNWS",
      """
        # . . . . . .
        . . . p . . .
        # . p . . @ .
        . . . . . . o
        . . . . . . .
        """,
    ),
  },
  Level {
    hour: :night,
    title: "Close Company",
    note: "They travel together, until you give them a reason to part.",
    desert: charted(
      18,
      "EEEWSSEENEWSWW",
      """
        . . . . . . .
        . . . . o | .
        . . . . p | .
        . @ . . . | #
        . . # . # . .
        . . . . . . .
        """,
    ),
  },
  Level {
    hour: :night,
    title: "The Far Corner",
    note: "Every rock seems to be in the wrong place. Bring the desert to them.",
    desert: charted(
      24,
      "EEEESSSNNNWWWWSEENW",
      """
        # . . @ . . . .
        . . p . . . . .
        o p . . . . . .
        - - - . . . . .
        . . . . . . . #
        . . . . . . # .
        """,
    ),
  },
  Level {
    hour: :night,
    title: "Three Wishes",
    note: "Three wells, and hardly a sip to spare.",
    desert: charted(
      10,
      "NEEEESWWWSEESWWNESSENN",
      """
        o . . . . . . .
        . . . w w . . .
        . @ . . . . . .
        . . w . . . # .
        . . . . . # . .
        . . . . . # . .
        """,
    ),
  },
  Level {
    hour: :night,
    title: "The Last Oasis",
    note: "Use everything that the desert has taught you.",
    desert: charted(
      22,
      "WWWSSESEENNNENWWESSSSEWWWNWNN",
      """
        . . w . . . o |
        # . . . . . p |
        . . . @ . w . |
        . # . . . . . .
        . . # . . . . .
        . . . . . . . #
        """,
    ),
  },
]

import test_tabs { BrowserTab, TestColor }
import ../player { color_at, open_game, wait_to_settle, walk }
import ../rules/grid { Area }

with test_tabs

const drawing = Area { left: 0, top: 0, right: 6, bottom: 5 }

fn open_drawing(rows: [Str]) -> BrowserTab { open_game("/?desert=drawn-{rows.join("")}") }

// At dusk the clay is about (141, 69, 65). Haze turns it blue, and a solid thing darkens it.
fn is_haze(color: TestColor) -> Bool { color.a > 0 and color.b > color.r }
fn is_dark_clay(color: TestColor) -> Bool { color.a == 255 and color.b + 40 < color.r < 125 }

// A mirage's figure is paler than the haze under it, and has lost its warmth.
fn is_bleached(color: TestColor) -> Bool { color.g > 132 and color.r < color.b + 45 }

fn is_near(color: TestColor, wanted: TestColor) -> Bool {
  (color.r - wanted.r).abs() + (color.g - wanted.g).abs() + (color.b - wanted.b).abs() < 30
}

// A piece's letter in a link, a point on its figure, and the color there once it's solid.
table Sample | letter: Str | x: F64 | y: F64 | color: TestColor {
  palm_trunk | "p"         | 1.94   | 2.05   | TestColor { r: 107, g: 65, b: 38 }
  well_roof  | "w"         | 2.1    | 1.44   | TestColor { r: 184, g: 53, b: 47 }
  wall_brick | "a"         | 1.94   | 2.05   | TestColor { r: 206, g: 148, b: 70 }
}

fn looks_of(tab: BrowserTab, sample: Sample) -> Str {
  figure = color_at(tab, sample.x, sample.y, in_view: drawing)
  base = color_at(tab, 2.35, 2.35, in_view: drawing)
  if is_bleached(figure) and is_haze(base) { return "mirage" }
  if is_near(figure, sample.color) and is_dark_clay(base) { "solid" } else { "neither" }
}

test "a palm, a well or a wall looks like a mirage until it's solid, and again if that's undone" {
  set_time_limit(120s)
  sample = Sample.all[each(0..3)]
  tab = open_drawing([
    "0000000",
    "0000000",
    "t0{sample.letter}r000",
    "0000000",
    "000o00r",
    "0000000",
  ])
  expect looks_of(tab, sample) == "mirage"
  walk(tab, "E")
  expect looks_of(tab, sample) == "solid"
  walk(tab, "W")
  expect looks_of(tab, sample) == "solid"
  for _ in 0..2 { tab.press("z") }
  wait_to_settle()
  expect looks_of(tab, sample) == "mirage"
}

test "all of a long wall looks solid once any of it is touched" {
  tab = open_drawing(["0000000", "00dr000", "t0d0000", "00d0000", "00d0000", "000o00r"])
  for y in [1.35, 2.35, 3.35, 4.35] { expect is_haze(color_at(tab, 2.4, y, in_view: drawing)) }
  walk(tab, "E")
  for y in [1.35, 2.35, 3.35, 4.35] { expect is_dark_clay(color_at(tab, 2.4, y, in_view: drawing)) }
}

// The cells in view that are off the ground and have water drawn in their middle.
fn pools_in_the_dunes(tab: BrowserTab, in_view: Area) -> List<(Int, Int)> {
  in_view.cells().filter(cell => not drawing.has(cell)).filter_map(cell => {
    color = color_at(tab, F64(cell.x), F64(cell.y), in_view: in_view)
    if color.a > 200 and color.b > color.r + 60 { (cell.x, cell.y) } else { none }
  })
}

test "a mirage that drifts east and south into the dunes is drawn on its own cell" {
  tab = open_drawing(["0000000", "0000000", "0t00000", "0000000", "0r0o000", "000r000"])
  walk(tab, "EEEEESSS")
  wait_to_settle()
  in_view = Area { ..drawing, right: 8, bottom: 7 }
  expect pools_in_the_dunes(tab, in_view) == [(8, 7)]
}

test "so is one that drifts west and north, and again as it's drawn back" {
  tab = open_drawing(["000r000", "000o0r0", "0000000", "00000t0", "0000000", "0000000"])
  walk(tab, "WWWWWNNN")
  wait_to_settle()
  in_view = Area { ..drawing, left: -2, top: -2 }
  expect pools_in_the_dunes(tab, in_view) == [(-2, -2)]
  walk(tab, "SE")
  expect pools_in_the_dunes(tab, in_view) == [(-1, -1)]
}

test "the cells are marked faintly out to a mirage in the dunes, and no further" {
  tab = open_drawing(["0000000", "0000000", "0t00000", "0000000", "0r0o000", "000r000"])
  walk(tab, "EEEEESSS")
  wait_to_settle()
  in_view = Area { ..drawing, right: 8, bottom: 7 }
  for (x, y) in [(7.5, 1.0), (8.5, 1.0), (8.0, 1.5), (1.0, 6.5), (1.5, 7.0)] {
    expect 30 < color_at(tab, x, y, in_view: in_view).a < 128
  }

  expect color_at(tab, 8.0, 1.0, in_view: in_view).a == 0
  walk(tab, "W")
  expect color_at(tab, 7.5, 1.0, in_view: in_view).a > 30
  expect color_at(tab, 8.5, 1.0, in_view: in_view).a == 0
}

// Turns a layout into a puzzle, by finding its shortest route and packing water to suit.
import ./desert { Desert }
import ./grid { Direction }
import ./scene { Scene }
import ./search { shortest_route }

pub const spare_sips = 3

// The search may use all of the water in `layout`. The desert is given just enough that its route
// never leaves less than the spare sips, or all of that water if those don't fit.
pub fn provision(layout: Scene, patience: Int) -> Desert? {
  claim (result is not none) == (shortest_route(layout, patience) is :route(_))
  claim if result is some(desert) { desert.has_no_shorter_route() }

  // With more water than the search had, a shorter route might open up.
  claim if result is some(desert) { desert.start.water <= layout.water }
  claim if result is some(desert) {
    desert.start.things == layout.things and desert.start.traveler == layout.traveler
  }

  :route(route) = shortest_route(layout, patience) else return none
  water = layout.water - max(lowest_water(layout, route) - spare_sips, 0)
  start =
    Scene(layout.ground, layout.traveler, layout.things, water) else panic("the layout is faulty")
  Desert(start, route) else panic("too little water was packed")
}

pub fn has_spare_sips(desert: Desert) -> Bool {
  lowest_water(desert.start, desert.route) >= spare_sips
}

fn lowest_water(start: Scene, route: [Direction]) -> Int {
  var scene = start, lowest = start.water
  for direction in route {
    scene = scene.after(direction) else panic("the search is faulty")
    lowest = min(lowest, scene.water)
  }

  lowest
}

// Why the search loses no route by skipping a scene that's too far, or a layout that it has seen.
part of search

// The same things on the same ground, wherever they've got to.
spec fn has_same_pieces(a: Scene, b: Scene) -> Bool {
  a.ground == b.ground and a.things.size == b.things.size and every i, thing in a.things {
    (area, other) = (thing.area, b.things[i].area)
    thing.kind == b.things[i].kind
      and area.right - area.left == other.right - other.left
      and area.bottom - area.top == other.bottom - other.top
  }
}

proof fn a_step_keeps_the_pieces(scene: Scene, direction: Direction, next: Scene) {
  require scene.after(direction) == next
  claim has_same_pieces(scene, next)
}

// This is `Area.distance`, in numbers that can't overflow.
spec fn gap(area: Area, cell: Cell) -> Int {
  max(0, max(area.left - cell.x, cell.x - area.right))
    + max(0, max(area.top - cell.y, cell.y - area.bottom))
}

spec fn undrawn_wells(things: [Thing]) -> Int {
  things.count(thing => thing.kind == :well and not thing.is_solid)
}

spec fn is_out_of_reach(scene: Scene) -> Bool {
  every thing in scene.things {
    thing.kind != :oasis
      or gap(thing.area, scene.traveler) > scene.water + 5 * undrawn_wells(scene.things) + 1
  }
}

proof fn wells_add_up(a: [Thing], b: [Thing]) {
  require a.size == b.size, every i, thing in a { thing.kind == b[i].kind }
  claim undrawn_wells(a) + a.count(thing => thing.kind == :well and thing.is_solid)
    == undrawn_wells(b) + b.count(thing => thing.kind == :well and thing.is_solid)

  if a.size > 0 { wells_add_up(a[1..], b[1..]) }
}

proof fn stays_out_of_reach(scene: Scene, direction: Direction, next: Scene) {
  require is_out_of_reach(scene), scene.after(direction) == next
  claim is_out_of_reach(next)

  wells_add_up(scene.things, next.things)
  prove every i, thing in scene.things {
    gap(next.things[i].area, next.traveler) >= gap(thing.area, scene.traveler) - 1
  }
}

proof fn never_arrives(scene: Scene, route: [Direction]) {
  require is_out_of_reach(scene)
  claim not arrives(scene, route)

  if route.size > 0 and scene.after(route[0]) is some(next) {
    stays_out_of_reach(scene, route[0], next)
    never_arrives(next, route[1..])
  }
}

// The text that `layout` writes.
spec fn spelled(scene: Scene) -> [u8] {
  spelled_cell(scene.traveler) + spelled_things(scene.things)
}

spec fn spelled_cell(cell: Cell) -> [u8] { signed_decimal(cell.x) + [','] + signed_decimal(cell.y) }

spec fn corner_of(thing: Thing) -> Cell { Cell { x: thing.area.left, y: thing.area.top } }

spec fn spelled_thing(thing: Thing) -> [u8] {
  [if thing.is_solid { '!' } else { '?' }] + spelled_cell(corner_of(thing))
}

spec fn spelled_things(things: [Thing]) -> [u8] { things.flat_map(spelled_thing) }

spec fn begins_with_a_mark(text: [u8]) -> Bool { text.is_empty() or text[0] is ',' | '!' | '?' }

proof fn each_thing_begins_with_a_mark(things: [Thing]) {
  claim begins_with_a_mark(spelled_things(things))
}

proof fn a_number_ends_at_a_mark(a: Int, rest_a: [u8], b: Int, rest_b: [u8]) {
  require begins_with_a_mark(rest_a), begins_with_a_mark(rest_b)
  require signed_decimal(a) + rest_a == signed_decimal(b) + rest_b
  claim a == b and rest_a == rest_b

  // No mark is part of a number, so both numbers end at the same place.
  prove every c in signed_decimal(a) + signed_decimal(b) { c is '-' | '0'..='9' }
}

proof fn cells_are_spelled_apart(a: Cell, rest_a: [u8], b: Cell, rest_b: [u8]) {
  require begins_with_a_mark(rest_a), begins_with_a_mark(rest_b)
  require spelled_cell(a) + rest_a == spelled_cell(b) + rest_b
  claim a == b and rest_a == rest_b

  a_number_ends_at_a_mark(
    a.x,
    [','] + signed_decimal(a.y) + rest_a,
    b.x,
    [','] + signed_decimal(b.y) + rest_b,
  )

  // With the columns out of the way, the rows are read in the same way.
  a_number_ends_at_a_mark(a.y, rest_a, b.y, rest_b)
}

proof fn things_are_spelled_apart(a: [Thing], b: [Thing]) {
  require a.size == b.size, spelled_things(a) == spelled_things(b)
  claim every i, thing in a {
    thing.is_solid == b[i].is_solid and corner_of(thing) == corner_of(b[i])
  }

  if a.size > 0 {
    each_thing_begins_with_a_mark(a[1..])
    each_thing_begins_with_a_mark(b[1..])
    cells_are_spelled_apart(
      corner_of(a[0]),
      spelled_things(a[1..]),
      corner_of(b[0]),
      spelled_things(b[1..]),
    )
    things_are_spelled_apart(a[1..], b[1..])
  }
}

proof fn layouts_are_spelled_apart(a: Scene, b: Scene) {
  require has_same_pieces(a, b), spelled(a) == spelled(b)
  claim a.traveler == b.traveler and a.things == b.things

  each_thing_begins_with_a_mark(a.things)
  each_thing_begins_with_a_mark(b.things)  // So in both texts, the traveler's row ends at a mark.
  cells_are_spelled_apart(
    a.traveler,
    spelled_things(a.things),
    b.traveler,
    spelled_things(b.things),
  )
  things_are_spelled_apart(a.things, b.things)
}

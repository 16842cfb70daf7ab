// Why the first route that the search finds is the shortest. `found` is every scene that it has
// queued, in order, and it has looked onward from the first `done` of them.
part of search

// The water that would be left if no well had given any. Every step takes one off, so this stands
// in for a count of the steps.
spec fn own_water(scene: Scene) -> Int { scene.water - 5 * drawn_wells(scene) }

// Where the scene that a footprint leads to is in `found`.
spec fn position(footprint: Size?) -> Int {
  if footprint is some(at) { at + 1 } else { 0 }
}

spec fn is_trail(start: Scene, found: [Scene], trail: [Footprint]) -> Bool {
  found.size == trail.size + 1 and found[0] == start and every at, footprint in trail {
    position(footprint.previous) <= at
      and found[position(footprint.previous)].after(footprint.direction) == found[at + 1]
  }
}

spec fn is_seen(start: Scene, found: [Scene], keys: [Text]) -> Bool {
  keys.size == found.size and every j, scene in found {
    keys[j].bytes == spelled(scene) and has_same_pieces(start, scene)
  }
}

spec fn is_queue(found: [Scene], done: Int, leads: [Lead]) -> Bool {
  done >= 0 and done + leads.size == found.size and every i, lead in leads {
    lead.scene == found[done + i] and position(lead.footprint) == done + i
  }
}

spec fn is_in_order(found: [Scene]) -> Bool {
  every later in 0..found.size {
    every earlier in 0..later { own_water(found[earlier]) >= own_water(found[later]) }
  }
}

spec fn is_within_a_step(found: [Scene], done: Int) -> Bool {
  require 0 <= done < found.size

  every scene in found { own_water(scene) >= own_water(found[done]) - 1 }
}

// The step is refused, or is hopeless, or leads to nothing better than what has been found.
spec fn is_followed(found: [Scene], scene: Scene, direction: Direction) -> Bool {
  scene.after(direction) returns _
    and if scene.after(direction) is some(next) {
      is_out_of_reach(next) or any other in found { is_no_better(next, other) }
    }
}

spec fn is_explored(found: [Scene], scene: Scene) -> Bool {
  scene.outcome() != :arrived and every way in Direction.all { is_followed(found, scene, way) }
}

proof fn was_found_before(
  start: Scene,
  found: [Scene],
  keys: [Text],
  done: Int,
  direction: Direction,
  next: Scene,
) {
  require 0 <= done < found.size, is_seen(start, found, keys), is_within_a_step(found, done)
  require found[done].after(direction) == next, has_same_pieces(start, next)
  require any key in keys { key.bytes == spelled(next) }
  claim is_followed(found, found[done], direction)

  if keys.find_where(key => key.bytes == spelled(next)) is some(j) {
    layouts_are_spelled_apart(next, found[j])
  }
}

proof fn more_water_does_no_harm(poorer: Scene, scene: Scene, direction: Direction, next: Scene) {
  require is_no_better(poorer, scene), poorer.after(direction) == next
  require scene.after(direction) returns _
  claim scene.after(direction) is some(richer) and is_no_better(next, richer)

  unfold Scene.after
}

// Any route that arrives has to pass through a scene that's still in the queue.
proof fn crosses_the_queue(found: [Scene], done: Int, j: Int, poorer: Scene, route: [Direction]) {
  require 0 <= done <= found.size,
    is_in_order(found),
    every k in 0..done { is_explored(found, found[k]) }
  require 0 <= j < found.size, is_no_better(poorer, found[j]), arrives(poorer, route)
  decreases route.size
  claim done < found.size and route.size >= own_water(found[j]) - own_water(found[done])

  // The search took this route's first step too, and either dropped it as hopeless, or found
  // something at least as good, from which the rest of the route can be followed.
  if j < done and poorer.after(route[0]) is some(next) {
    more_water_does_no_harm(poorer, found[j], route[0], next)
    if found[j].after(route[0]) is some(richer) {
      if is_out_of_reach(richer) { never_arrives(next, route[1..]) }
      if found.find_where(other => is_no_better(richer, other)) is some(m) {
        crosses_the_queue(found, done, m, next, route[1..])
      }
    }
  }
}

proof fn nothing_is_left(found: [Scene]) {
  require found.size > 0,
    is_in_order(found),
    every k in 0..found.size { is_explored(found, found[k]) }
  claim is_hopeless(found[0])

  prove every route: List<Direction> { not arrives(found[0], route) } by {
    crosses_the_queue(found, found.size, 0, found[0], route)
  }
}

proof fn each_step_costs_a_sip(start: Scene, route: [Direction], last: Scene) {
  require stepped_through(start, route) == last
  claim own_water(last) == own_water(start) - route.size

  if route.size > 0 and start.after(route[0]) is some(next) {
    each_step_costs_a_sip(next, route[1..], last)
  }
}

proof fn the_first_is_shortest(found: [Scene], done: Int, first: [Direction]) {
  require 0 <= done < found.size,
    is_in_order(found),
    every k in 0..done { is_explored(found, found[k]) }
  require stepped_through(found[0], first) == found[done]
  claim takes_at_least(found[0], first.size)

  each_step_costs_a_sip(found[0], first, found[done])
  prove every poorer: Scene {
    every route: List<Direction> {
      if is_no_better(poorer, found[0]) and arrives(poorer, route) { route.size >= first.size }
    }
  } by {
    crosses_the_queue(found, done, 0, poorer, route)
  }
}

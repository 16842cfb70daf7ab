import ./samples { route_of }

// The first desert's shortest route is four steps.
expect [4, 5, 6, 7, 30].map(steps => stars_for(steps, levels[0].desert)) == [3, 2, 2, 1, 1]

fn visit_to(stop: Stop, steps: Str) -> Visit {
  var visit = Visit.at(:journey(stop)) else panic("every stop has a desert")
  for direction in route_of(steps) { visit.step(direction) }
  visit
}

test "only a walk that arrives is recorded, and only the best is kept" {
  var logbook = Logbook {}
  for (steps, best) in [("E", none), ("EWEEEE", some(6)), ("EEEE", some(4)), ("EWEEEE", some(4))] {
    logbook.record(visit_to(1, steps))
    expect logbook.best(:journey(1)) == best
  }
}

test "a best keeps its steps until a shorter walk replaces them" {
  var logbook = Logbook {}
  for (steps, best) in [("SNNNEEEE", "SNNNEEEE"), ("NNEEEE", "NNEEEE"), ("ENNEEE", "NNEEEE")] {
    logbook.record(visit_to(2, steps))
    expect logbook.best_route(visit_to(2, "")) == route_of(best)
  }
}

test "a best whose steps are missing or wrong gets them from the first walk that equals it" {
  var logbook = json.decode<Logbook>(`{"fewest_steps":{"2":6}}`)
  if each(none, some("nonsense"), some("NNEEEW"), some("SNNNEEEE")) is some(letters) {
    logbook.routes["2"] = letters
  }

  logbook.record(visit_to(2, "SNNNEEEE"))
  expect logbook.stars_at(2) == 3 and logbook.best_route(visit_to(2, "")) is none
  logbook.record(visit_to(2, "NENEEE"))
  expect logbook.stars_at(2) == 3 and logbook.best_route(visit_to(2, "")) == route_of("NENEEE")
}

test "each desert keeps a best of its own" {
  var logbook = Logbook {}
  logbook.record(visit_to(2, "NNEEEE"))
  logbook.record(visit_to(1, "EEEE"))
  expect logbook.best(:journey(1)) == 4 and logbook.best(:journey(2)) == 6
  expect logbook.fewest_steps.size == 2
}

test "joining keeps the shorter best with its own steps, and the first of two that are equal" {
  first = json.decode<Logbook>(
    `{"fewest_steps":{"1":6,"2":6,"3":8,"4":7},"routes":{"1":"NSEEEE","2":"NNEEEE"}}`
  )
  logbook = first.joined(
    json.decode<Logbook>(
      `{"fewest_steps":{"1":4,"2":6,"3":8,"4":9,"5":10},"routes":{"2":"ENNEEE","3":"NNNSWWWW","4":"N"}}`
    )
  )
  expect logbook.fewest_steps.values() == [4, 6, 8, 7, 10]
  expect json.encode(logbook.routes) == `{"2":"NNEEEE","3":"NNNSWWWW"}`
}

test "the journey's stars are added up, and its bookmark is at the first gap" {
  entries = [("1", 4), ("2", 8), ("4", 13), ("elsewhere", 1)]
  logbook = Logbook { fewest_steps: Map.of(entries, entry => entry) }
  expect logbook.total_stars() == 6 and logbook.bookmark() == :journey(3)
}

expect Logbook {}.total_stars() == 0 and Logbook {}.bookmark() == :journey(1)

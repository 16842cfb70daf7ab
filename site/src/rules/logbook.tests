import ./samples { scene_of, walk_of }

// The first desert's shortest route is four steps.
expect [4, 5, 6, 7, 30].map(steps => stars_for(steps, levels[0].desert)) == [3, 2, 2, 1, 1]

test "only a walk that arrives is recorded, and only the best is kept" {
  var logbook = Logbook {}
  for (steps, best) in [("E", none), ("EWEEE", some(5)), ("EEE", some(3)), ("EWEEE", some(3))] {
    logbook.record("1", walk_of(scene_of("@ . o . . #"), "EEE", steps))
    expect logbook.best(:journey(1)) == best
  }
}

test "the journey's stars are added up, and its bookmark is at the first gap" {
  entries = [("1", 4), ("2", 8), ("4", 13), ("elsewhere", 1)]
  logbook = Logbook { fewest_steps: Map.of(entries, entry => entry) }
  expect logbook.total_stars() == 6 and logbook.bookmark() == :journey(3)
}

expect Logbook {}.total_stars() == 0 and Logbook {}.bookmark() == :journey(1)

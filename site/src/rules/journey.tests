import ./search { Search }

test "no desert has a shorter route than its own" {
  set_time_limit(120s)
  for level in levels {
    var search = Search(level.desert.start)
    expect search.advance(50_000) is :route(route) and route.size == level.desert.route.size
  }
}

test "every desert has at least three sips to spare" {
  for level in levels {
    expect level.desert.start.after_route(level.desert.route) is some(last) and last.water >= 3
  }
}

expect Set.of(levels.map(level => level.title)).size == levels.size

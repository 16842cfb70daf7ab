test "a place is found again by its name" (place: Place) {
  expect Place.named(place.name()) == place
}

expect Place.named(each("", "0", "21", "-1", "first", "wild-0", "wild-1000000", "2027-02-30"))
  is none

expect Place.journey(19).next() == Place.journey(20)
expect Place.journey(20).next() == Place.wild(1) and Place.wild(wild_count).next() == Place.wild(1)

// If this changes, then links that people have shared lead somewhere else.
test "a wild desert stays as it was" {
  level = Place.wild(3).level() else panic("every seed has a desert")
  expect level.title == "The Singing Waste" and level.desert.route.size == 11
  corners = level.desert.start.things.map(thing => (thing.area.left, thing.area.top))
  expect corners == [(4, 4), (1, 4), (2, 4), (5, 4), (6, 2), (3, 5), (2, 1)]
}

test "each day has a seed of its own" {
  days = ["2027-01-09", "2027-01-10", "2027-09-01", "2028-01-09"].filter_map(day => Date.parse(day))
  expect Set.of(days.map(seed_of)).size == 4
}

test "a drawing's caption gives its number, if it has one" {
  (ending, wanted) = each(("", ""), ("-1", ", 1 sip"), ("-12", ", 12 sips"))
  place = Place.drawn(Sketch.starter().code() + ending)
  expect place.caption() == "Drawn by a player" + wanted
}

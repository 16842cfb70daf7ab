test "a place is found again by its name" (place: Place) {
  expect Place.named(place.name()) == place
}

expect Place.named(each("", "0", "21", "-1", "first")) is none
expect Place.journey(19).next() == Place.journey(20)

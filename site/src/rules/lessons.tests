test "each lesson's example shows what its words say" {
  [free, chained, reached] = lessons.map(it => it.after.things) else panic("there are three")
  expect free.map(thing => thing.area.left) == [4]
  expect chained == lessons[1].before.things
  expect reached[0].kind == :palm and reached[0].is_solid
}

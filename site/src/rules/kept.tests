import ./journey { levels }
import ./samples { route_of }

test "a walk comes back from its text as it was left" (
  number: u8,
  route: List<Direction>,
  back: u8,
) {
  var walk = Walk(levels[Int(number) % levels.size].desert)
  for direction in route { walk.step(direction) }
  walk.rewind(Int(back) % (walk.steps.size + 1))
  kept = json.decode<KeptWalk>(json.encode(KeptWalk.of(walk, Moment.epoch())))
  if walk.now().outcome() == :arrived { walk.rewind(0) }
  expect kept.resumed(walk.desert) == walk
}

fn resumed(steps: Str, ahead: Str) -> Walk? {
  kept = KeptWalk { steps: route_of(steps), ahead: route_of(ahead), changed_at: Moment.epoch() }
  kept.resumed(levels[0].desert)
}

test "a refused step spoils a kept walk, wherever it comes" {
  (steps, ahead) = each(("W", ""), ("E", "WW"), ("EEEE", "W"), ("NSNSNSNSN", "S"))
  expect resumed(steps, ahead) is none
}

expect resumed("EEEE", "") is some(walk)
  and walk.steps.is_empty()
  and walk.ahead == route_of("EEEE")

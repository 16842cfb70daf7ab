import ./model { World }
import ./provision { spare_sips }
import ./search { shortest_route }

test "an uncharted desert takes some thought, and has no shorter route than its own" {
  set_time_limit(120s)
  desert = discover(each(0..6))
  expect desert.route.size >= 11
  expect shortest_route(desert.start) is :route(route) and route.size == desert.route.size
  expect World.of(desert.start).fewest_steps() == desert.route.size
  last = desert.start.after_route(desert.route) else panic("a desert's route always works")
  expect last.water >= spare_sips
  expect last.things.count(thing => thing.is_solid and thing.kind != :rock) >= 2
}

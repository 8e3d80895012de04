import ./helpers { changed, without }
import ./parts { parts_of }
import ./sample_robots { gardener }

// The gardener with its weight evened out, so that it can stand on the smallest base.
fn light_plan() -> Build {
  plan = changed(gardener(), [(:arm_2, :noodle_arm), (:hand_2, :glove)])
  without(without(plan, :wheel_2), :bay_1)
}

fn supported(plan: Build, fixed: Build = Map()) -> Build {
  support(plan, Set(), fixed, parts_of(:base), :tin_only).build
}

fn batteries(build: Build) -> List<Part> { places_of(:battery).filter_map(bay => build.get(bay)) }

test "a light robot gets the smallest base, two wheels and one battery" {
  build = supported(light_plan())
  expect build.get(:base) == Part.saucer and build.get(:wheel_2) == Part.caster
  expect not build.has(:wheel_3)
  expect batteries(build) == [Part.tin_cell]
}

test "a hungry part brings a second battery" {
  build = supported(changed(light_plan(), [(:hand_1, :whisk)]))
  expect physics.watts_used(build) == 49
  expect build.get(:base) == Part.saucer and batteries(build) == [Part.tin_cell, :tin_cell]
}

test "when the bays run out, the base grows and gains a wheel" {
  plan = changed(light_plan(), [(:hand_1, :whisk), (:hand_2, :whisk), (:head, :television)])
  build = supported(plan)
  expect physics.watts_used(build) == 87
  expect build.get(:base) == Part.tea_tray and build.get(:wheel_3) == Part.caster
  expect batteries(build).size == 3
  expect support(plan, Set(), Map(), [Part.saucer], :tin_only) fails Unsupported {
    base: :saucer,
    fault: :underpowered(84, 80),
  }
}

test "the base grows under a robot that would tip" {
  expect supported(changed(light_plan(), [(:waist, :mast)])).get(:base) == Part.tea_tray
}

test "a spare battery comes out, unless it's fixed or is one that someone chose" {
  plan = changed(light_plan(), [(:bay_1, :tin_cell), (:bay_2, :tin_cell)])
  expect batteries(supported(plan)) == [Part.tin_cell]
  expect not supported(plan, fixed: changed(Map(), [(:bay_2, :tin_cell)])).has(:bay_1)
  expect batteries(supported(changed(plan, [(:bay_2, :potato)]))) == [Part.tin_cell, :potato]
}

test "a fixed battery keeps a base that has its bay" {
  expect supported(light_plan(), fixed: changed(Map(), [(:bay_5, :potato)])).get(:base)
    == Part.wagon
}

test "jars go only on the last base, and only if they're allowed" {
  plan = changed(light_plan(), [(:hand_1, :whisk), (:hand_2, :whisk), (:head, :television)])
  expect batteries(support(plan, Set(), Map(), [Part.saucer], :jars_too).build)
    == [Part.lightning_jar, :tin_cell]
  expect batteries(support(plan, Set(), Map(), [Part.saucer, :tea_tray], :jars_too).build)
    == List.filled(3, Part.tin_cell)
}

test "the hungriest robot gets four jars among the eight bays of the largest base" {
  var plan = changed(light_plan(), [
    (:wheel_1, :track), (:waist, :mast), (:body, :boiler), (:head, :television),
    (:hat, :rain_cloud),
  ])
  for arm in places_of(:arm) { plan[arm] = :piston_arm }
  for hand in places_of(:tool) { plan[hand] = :vacuum }
  build = support(plan, Set(), Map(), parts_of(:base), :jars_too).build
  expect physics.watts_used(build) == 436 and physics.watts_supplied(build) == 4 * 70 + 4 * 40
}

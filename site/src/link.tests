import ./helpers { random_build }
import ./showroom

fn first_link() -> Text {
  write(Order { design: showroom.first_design(), paint: :mint })
}

test "a link reads back as the robot that it was written from" (
  seed: u32,
  paint: Paint,
  locks: List<Place>,
) {
  build = random_build(seed)
  var design = Design(Robot(build, Set.of(build.values().flat_map(part => part.chores()))))
  for place in locks { design.set_lock(place, true) }
  order = Order { design, paint }
  expect read(write(order)) == order
}

test "a link to a robot that breaks a rule isn't read" {
  expect read(first_link()) is not none
  expect read(first_link().replace("piston_arm", "twig_arm")) is none
  expect read(first_link().replace(".bay_2-tin_cell", "")) is none
  expect read(first_link().replace("plants", "pancakes")) is none
  expect read(first_link().replace("mint", "tartan")) is none
}

test "a link that was cut short isn't read" {
  whole = first_link()
  for size in 0..whole.size { expect read(whole.first_bytes(size)) is none }
}

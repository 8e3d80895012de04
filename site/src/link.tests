import ./helpers { locked }
import ./random_robots { random_build }
import ./showroom

fn first_link() -> Text {
  write(PaintedDesign { design: showroom.first_design(), paint: :mint })
}

test "a link reads back as the robot that it was written from" (
  seed: u32,
  paint: Paint,
  locks: List<Place>,
) {
  build = random_build(seed)
  robot = Robot(build, Set.of(build.values().flat_map(part => part.chores())))
  design = locked(Design(robot), locks)
  painted = PaintedDesign { design, paint }
  expect read(write(painted)) == painted
}

test "a link to a robot that breaks a rule isn't read" {
  expect read(first_link()) is not none
  expect read(first_link().replace("piston_arm", "twig_arm")) is none
  expect read(first_link().replace(".bay_2-tin_cell", "")) is none
  expect read(first_link().replace("plants", "pancakes")) is none
  expect read(first_link().replace("mint", "tartan")) is none
}

test "a link that was cut short isn't read" {
  whole = first_link()
  for size in 0..whole.size { expect read(whole.first_bytes(size)) is none }
}

// The proof would allow `write` and `read` to change together, which would break saved links.
test "a link that someone has saved is still read and written as it was" {
  saved = "plum.plants.shelves.base-tea_tray.wheel_1-spoked_wheel-locked.wheel_2-spoked_wheel.wheel_3-spoked_wheel.bay_1-tin_cell.bay_2-tin_cell.waist-scissor_lift.body-can.arm_1-piston_arm.arm_2-noodle_arm.hand_1-watering_can.hand_2-glove.head-box_head.hat-antenna-locked"
  design = locked(showroom.first_design(), [:wheel_2, :hat])
  painted = PaintedDesign { design, paint: :plum }
  expect read(saved) == painted and write(painted) == saved
}

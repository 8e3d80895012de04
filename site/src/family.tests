import ./parts { Part }
import ./random_robots { random_character }

fn members_from(seeds: [u8]) -> List<Member> {
  seeds[..min(seeds.size, 12)].map(seed => member(random_character(seed)))
}

test "the list has a line for each kind of part, with as many as the robots have" (
  seeds: List<u8>,
) {
  set_time_limit(120s)
  members = members_from(seeds)
  parts = members.flat_map(member => member.character.design.robot.build.values())
  expect list_parts(members).map(line => (line.part, line.quantity))
    == Part.all
      .filter(part => parts.has(part))
      .map(part => (part, parts.count(other => other == part)))
}

test "rows are as even as they can be" {
  expect List.filled_by(12, i => row_size(i + 1, 4)) == [1, 2, 3, 4, 3, 3, 4, 4, 3, 4, 4, 4]
}

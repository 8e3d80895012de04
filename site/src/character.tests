import ./helpers { locked }
import ./places { Place }
import ./random_robots { random_build }
import ./robot { Robot }
import ./sample_robots { benny, pip, pip_link }

test "a character reads back exactly as it was written" (
  seed: u32,
  paint: Paint,
  locks: List<Place>,
  given_name: Text,
) {
  build = random_build(seed)
  robot = Robot(build, Set.of(build.values().flat_map(part => part.chores())))
  design = locked(Design(robot), locks)
  character = Character { design, paint, given_name }
  expect read(write(character)) == character
}

// `write` and `read` could change together, which would lose what people have kept.
test "an entry that someone has kept is still read and written as it was" {
  entry = `{"robot":"` + pip_link + `","name":" Zoë \"Z\"\n"}`
  character = Character { ..pip(), given_name: " Zoë \"Z\"\n" }
  expect read(entry) == character and write(character) == entry
}

test "an entry that's cut short, or whose robot doesn't work, isn't read" {
  whole = write(pip())
  for size in 0..whole.size { expect read(whole.first_bytes(size)) is none }
  expect read(whole.replace("whisk", "glove")) is none
}

test "a difference in any one of the five ways makes another robot" {
  design = benny().design
  designs = [
    design.swapped(:hat, :bow),
    Design(design.robot.excused_from(:plants)),
    locked(design, [:hat]),
  ]
  for other in designs {
    expect not benny().is_twin_of(Character { ..benny(), design: other })
  }

  expect not benny().is_twin_of(benny(paint: :plum))
  expect not benny().is_twin_of(benny(given_name: "Ada"))
  expect benny().is_twin_of(benny(given_name: each("", " ", "Benny", " Benny ")))
}

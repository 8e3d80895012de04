// Holds the moving of a tool against worked cases, and against a model that goes by the sockets.
// views/move_buttons.tests has the buttons.
import ./design { Design, other_hands }
import ./helpers { changed, linked, locked, works }
import ./layout { Build }
import ./parts { Part, parts_of }
import ./places { Place, places_of }
import ./random_robots { laden }
import ./sample_robots { giant_link, mittens_link, teeterer_link }
import ./showroom
import ./support { Unsupported }

test "only a tool has other hands, and they're those that the robot has" {
  build = linked(mittens_link).robot.build
  expect other_hands(build, :hand_3) == [Place.hand_1, :hand_2, :hand_4]
  expect build.keys().count(place => not other_hands(build, place).is_empty()) == 4
}

test "tools with the same peg trade places, and leave their arms, locked or not" {
  before = locked(linked(giant_link), [:arm_4])
  after = before.with_tool_moved(:hand_4, :hand_5)
  expect after.robot.build
    == changed(before.robot.build, [(:hand_4, :dish_brush), (:hand_5, :whisk)])
  expect after.locks == before.locks and after.robot.chores == before.robot.chores
}

test "tools with different pegs take their arms along" {
  before = showroom.first_design()
  expect before.with_tool_moved(:hand_1, :hand_2).robot.build == changed(before.robot.build, [
    (:arm_1, :noodle_arm), (:hand_1, :glove), (:arm_2, :piston_arm), (:hand_2, :watering_can),
  ])
}

test "a move is refused if either tool is locked, or an arm that would go with it" {
  (place, part) = each(
    (Place.hand_1, Part.watering_can),
    (Place.hand_2, Part.glove),
    (Place.arm_1, Part.piston_arm),
    (Place.arm_2, Part.noodle_arm),
  )
  expect locked(showroom.first_design(), [place]).with_tool_moved(:hand_1, :hand_2) fails :locked(
    part
  )
}

test "a robot that still works keeps its spare battery" {
  spare = mittens_link.replace(".waist", ".bay_5-tin_cell.waist")
  expect linked(spare).with_tool_moved(:hand_1, :hand_2).robot.build.get(:bay_5) == Part.tin_cell
}

test "a robot that would tip gets a bigger base, unless its own is locked" {
  before = linked(teeterer_link)
  expect before.with_tool_moved(:hand_1, :hand_2).robot.build == changed(before.robot.build, [
    (:base, :tea_tray), (:wheel_3, :caster), (:hand_1, :duster), (:hand_2, :ball_flinger),
  ])
  expect locked(before, [:base]).with_tool_moved(:hand_1, :hand_2) fails :unsupported(Unsupported {
    base: :saucer,
    fault: :unsteady,
  })
}

// The robot with the two tools traded, and their arms too if a plug wouldn't fit its socket.
fn traded(build: Build, from: Place, to: Place) -> Build {
  (from_arm, to_arm) = (places_of(:arm)[from.number - 1], places_of(:arm)[to.number - 1])
  tools = changed(copy build, [(from, build[to]), (to, build[from])])
  if parts.fits(build[from], build[to_arm], to) { return tools }
  changed(tools, [(from_arm, build[to_arm]), (to_arm, build[from_arm])])
}

type Ending = as_it_is | steadied | held | tipping

fn expect_model(before: Design, from: Place, to: Place) -> Ending {
  (build, chores) = (before.robot.build, before.robot.chores)
  bare = traded(build, from, to)
  held = before.locks.filter(place => bare[place] != build[place]).map(place => build[place])
  after = before.with_tool_moved(from, to) catch refusal {
    if refusal is :locked(part) {
      expect held.has(part)
      return :held
    }

    largest = if before.is_locked(:base) { build[:base] } else { Part.barge }
    expect held.is_empty() and not works(bare, chores)
    expect refusal == :unsupported(Unsupported { base: largest, fault: :unsteady })
    return :tipping
  }

  expect held.is_empty() and after.locks == before.locks and after.robot.chores == chores
  if works(bare, chores) {
    expect after.robot.build == bare
    return :as_it_is
  }

  for place, part in bare {
    may_change = not before.is_locked(place) and (place == :base or part == :tin_cell)
    expect may_change or after.robot.build.get(place) == part
  }

  expect after.robot.build[:base].width >= build[:base].width
  expect after.robot.build.all((place, _) => bare.has(place) or place.kind is :wheel | :battery)
  :steadied
}

test "every move of a laden robot or the largest agrees with the model, and they end in every way" {
  set_time_limit(120s)
  var endings = Set<Ending>()
  for design in List.filled_by(300, laden) + [linked(giant_link)] {
    for from, tool in design.robot.build {
      for to in other_hands(design.robot.build, from) {
        if design.robot.build[to] != tool { endings.add(expect_model(design, from, to)) }
      }
    }
  }

  expect endings.size == Ending.all.size
}

// The parts that could be swapped into a place, and what would come of each.
import ./changes
import ./design { Design, Refusal }
import ./layout { with_part }
import ./parts { Part, parts_of }
import ./places { Place }

// `extras` are the other things that the swap would add to the robot.
pub type Outcome = fitted | possible(extras: List<Text>) | refused(Refusal)

pub data Offer { key part: Part, outcome: Outcome }

pub fn offers_for(design: Design, place: Place) -> List<Offer> {
  parts_of(place.kind).map(part => Offer { part, outcome: outcome_of(design, place, part) })
}

fn outcome_of(design: Design, place: Place, part: Part) -> Outcome {
  // A choice says that it can't go on just when its swap is refused, and for the same reason.
  spec is_new = design.robot.build.get(place) != part
  claim (result is :fitted) == not is_new
  claim if is_new and design.swapped(place, part) succeeds { result is :possible(_) }
  claim if is_new and design.swapped(place, part) fails refusal { result == :refused(refusal) }

  if design.robot.build.get(place) == part { return :fitted }
  after = (design.swapped(place, part) catch refusal { return :refused(refusal) }).robot.build
  before = with_part(design.robot.build, place, part)
  var extras = changes.gained(before, after)
  if before.get(:base) != after.get(:base) { extras.push("bigger base") }
  :possible(extras)
}

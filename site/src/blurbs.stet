// What the page says to describe a robot, a part or the family.
import ./chores { Chore }
import ./layout { Build }
import ./parts { Part }
import ./places { Place }
import ./robot { Robot, host_of }
import ./wording { doings, kilograms, listed }

// What's said of a family, none of whom has these chores ticked.
pub fn chores_left(chores: [Chore]) -> Text {
  if chores.is_empty() {
    return "Hooray! Between them, they do every chore in the house."
  }

  "Nobody {listed(chores.map(chore => "{chore.doing}"), last_link: "or")}."
}

fn chosen_chores(robot: Robot) -> List<Chore> { Chore.all.filter(chore => robot.chores.has(chore)) }

pub fn model_name(robot: Robot) -> Text {
  chores = chosen_chores(robot)
  brand = match chores {
    [] => "Loaf"
    [only] => "{only.brand}"
    [first, .., last] => if chores.size == Chore.all.size {
      "Everything"
    } else {
      "{first.brand}-{last.brand}"
    }
  }

  "The {brand}-o-Matic"
}

pub fn blurb(robot: Robot) -> Text {
  if robot.chores.is_empty() { return "It has no chores yet, but it's very good company." }
  "It {doings(chosen_chores(robot))}."
}

// `wobble` is the ramp's tilt as a share of the steepest that the robot could stand on. The gauge's
// dial turns yellow at three quarters.
pub fn steadiness(wobble: F64) -> Str {
  if wobble <= 0.5 { return "Rock steady!" }
  if wobble <= 0.75 { "Nice and steady." } else { "A bit wobbly, but it won't fall over." }
}

// What a part is good for, or failing that, what it costs to run.
pub fn selling_point(part: Part) -> Text {
  if not part.chores().is_empty() { return doings(part.chores()) }
  match part.role {
    :base(_, bays, capacity) => "{bays} bays, carries {kilograms(capacity)}"
    :battery(supply) => "gives {supply} watts"
    :body(shoulders) => "takes {shoulders} arms"
    :arm(wrist) => "takes a {wrist.label}"
    else => if part.watts == 0 {
      "needs no power"
    } else {
      "uses {part.watts.with_noun("watt", "watts")}"
    }
  }
}

// How the part in `place` is attached.
pub fn joint(build: Build, place: Place) -> Text {
  match (build.get(place)?.plug(), host_of(build, place)) {
    (some(plug), some(host)) => "Its {plug.label} plugs into the {host.label}."
    else => "Everything else is built on this."
  }
}

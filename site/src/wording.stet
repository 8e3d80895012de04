// What the catalog says about a robot, and what the workshop says when it can't make one.
import unicode
import ./chores { Chore }
import ./design { Design, Refusal }
import ./layout { Build }
import ./parts { Part, parts_of }
import ./parts_list { Line }
import ./places { Place }
import ./robot { Robot, host_of }
import ./support { Unsupported }

// A longer name wouldn't fit under the portrait.
pub const longest_name = 24

// Joins items as in "a, b and c".
pub fn listed(items: [Text], last_link: Str = "and") -> Text {
  if items.size < 2 { return items.join("") }
  "{items[..items.size - 1].join(", ")} {last_link} {items[items.size - 1]}"
}

pub fn doings(chores: [Chore]) -> Text { listed(chores.map(chore => "{chore.doing}")) }

pub fn kilograms(grams: Int) -> Text { "{(F64(grams) / 1000.0).to_fixed(1)} kg" }

pub fn price(build: Build) -> Int { build.values().sum(part => part.price) }

pub fn totals(lines: [Line]) -> Text {
  pieces = lines.sum(line => line.quantity)
  grams = lines.sum(line => line.quantity * line.part.grams)
  buttons = lines.sum(line => line.quantity * line.part.price)
  "{pieces} pieces · {kilograms(grams)} · {buttons} buttons"
}

// What's said of a family, none of whom has these chores ticked.
pub fn chores_left(chores: [Chore]) -> Text {
  if chores.is_empty() {
    return "Hooray! Between them, they do every chore in the house."
  }

  "Nobody {listed(chores.map(chore => "{chore.doing}"), last_link: "or")}."
}

fn chosen_chores(robot: Robot) -> List<Chore> { Chore.all.filter(chore => robot.chores.has(chore)) }

// A robot is named for its face, until its owner thinks of something better.
pub fn pet_name(robot: Robot) -> Str {
  match robot.build.get(:head) else Part.box_head {
    :dome_head => "Pip"
    :cat_head => "Mittens"
    :television => "Telly"
    :bookworm => "Professor Page"
    :spyglass => "Blinky"
    :radio => "Marconi"
    else => "Benny"
  }
}

pub fn shortened(name: Str) -> Text {
  var kept = ""
  for letter in name.chars {
    if kept.char_count() == longest_name { break }
    kept.push_char(letter)
  }

  kept
}

// What the robot is called, given what its owner has typed.
pub fn name(robot: Robot, given: Str) -> Text {
  trimmed = unicode.trim(given)
  if trimmed.is_empty() { pet_name(robot) } else { trimmed }
}

pub fn model_name(robot: Robot) -> Text {
  chores = chosen_chores(robot)
  brand = match chores {
    [] => "Loaf"
    [only] => "{only.brand}"
    [first, .., last] => if chores.size == Chore.all.size {
      "Everything"
    } else {
      "{first.brand}-{last.brand}"
    }
  }

  "The {brand}-o-Matic"
}

pub fn blurb(robot: Robot) -> Text {
  if robot.chores.is_empty() { return "It has no chores yet, but it's very good company." }
  "It {doings(chosen_chores(robot))}."
}

// `wobble` is the ramp's tilt as a share of the steepest that the robot could stand on. The gauge's
// dial turns yellow at three quarters.
pub fn steadiness(wobble: F64) -> Str {
  if wobble <= 0.5 { return "Rock steady!" }
  if wobble <= 0.75 { "Nice and steady." } else { "A bit wobbly, but it won't fall over." }
}

// Says why `design` couldn't be changed, and what to try.
pub fn explain(refusal: Refusal, design: Design) -> Text {
  match refusal {
    :locked(part) => "The {part.label} is locked. Unlock it first."
    :clash(clash) => {
      locked = if design.is_locked(clash.place) { clash.guest } else { clash.host }
      "The {clash.host.label} has no socket for the {clash.guest.label}, and the {locked.label} is locked."
    }
    :no_room => {
      advice = if design.locks.is_empty() {
        "Untick a chore."
      } else {
        "Unlock a part, or untick a chore."
      }

      "There'd be no room for the parts that do all your chores. {advice}"
    }
    :unsupported(trouble) => {
      is_base_locked = design.is_locked(:base)
      "{explain_support(trouble, is_base_locked)} {what_to_try(trouble.base, is_base_locked)}"
    }
  }
}

fn explain_support(trouble: Unsupported, is_base_locked: Bool) -> Text {
  base = if is_base_locked { "the locked {trouble.base.label}" } else { "the {trouble.base.label}" }
  match trouble.fault {
    :underpowered(used, supplied) =>
      "It would need {used} watts, but with every bay full {base} has only {supplied} at best."
    :overloaded(load, capacity) =>
      "It would put {kilograms(load)} on {base}, which carries only {kilograms(capacity)}."
    :unsteady => "It would tip over on {base}."
    else => "Those parts don't fit together on {base}."
  }
}

// `base` is the largest that was allowed. If there's a bigger one, then this one is locked or was
// being swapped in.
fn what_to_try(base: Part, is_locked: Bool) -> Str {
  if parts_of(:base).all(other => other.width <= base.width) {
    return "Untick a chore, or choose other parts."
  }

  if is_locked { "Unlock the base." } else { "Choose a bigger base." }
}

// The reason for a refusal, in a few words.
pub fn in_brief(refusal: Refusal) -> Str {
  match refusal {
    :locked(_) => "Unlock to swap"
    :clash(_) => "Clashes with a lock"
    :no_room => "No room for the chores"
    :unsupported(trouble) => match trouble.fault {
      :underpowered(_, _) => "Not enough power"
      :overloaded(_, _) => "Too heavy"
      :unsteady => "Would tip over"
      else => "Doesn't fit"
    }
  }
}

// What a part is good for, or failing that, what it costs to run.
pub fn selling_point(part: Part) -> Text {
  if not part.chores().is_empty() { return doings(part.chores()) }
  match part.role {
    :base(_, bays, capacity) => "{bays} bays, carries {kilograms(capacity)}"
    :battery(supply) => "gives {supply} watts"
    :body(shoulders) => "takes {shoulders} arms"
    :arm(wrist) => "takes a {wrist.label}"
    else => if part.watts == 0 {
      "needs no power"
    } else {
      "uses {part.watts.with_noun("watt", "watts")}"
    }
  }
}

// How the part in `place` is attached.
pub fn joint(build: Build, place: Place) -> Text {
  match (build.get(place)?.plug(), host_of(build, place)) {
    (some(plug), some(host)) => "Its {plug.label} plugs into the {host.label}."
    else => "Everything else is built on this."
  }
}

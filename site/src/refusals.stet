// What the workshop says when it can't change a robot.
import ./design { Design, Refusal }
import ./parts { Part, parts_of }
import ./support { Unsupported }
import ./wording { kilograms }

// Says why `design` couldn't be changed, and what to try.
pub fn explain(refusal: Refusal, design: Design) -> Text {
  match refusal {
    :locked(part) => "The {part.label} is locked. Unlock it first."
    :clash(clash) => {
      locked = if design.is_locked(clash.place) { clash.guest } else { clash.host }
      "The {clash.host.label} has no socket for the {clash.guest.label}, and the {locked.label} is locked."
    }
    :no_room => {
      advice = if design.locks.is_empty() {
        "Untick a chore."
      } else {
        "Unlock a part, or untick a chore."
      }

      "There'd be no room for the parts that do all your chores. {advice}"
    }
    :unsupported(trouble) => {
      is_base_locked = design.is_locked(:base)
      "{explain_support(trouble, is_base_locked)} {what_to_try(trouble.base, is_base_locked)}"
    }
  }
}

fn explain_support(trouble: Unsupported, is_base_locked: Bool) -> Text {
  base = if is_base_locked { "the locked {trouble.base.label}" } else { "the {trouble.base.label}" }
  match trouble.fault {
    :underpowered(used, supplied) =>
      "It would need {used} watts, but with every bay full {base} has only {supplied} at best."
    :overloaded(load, capacity) =>
      "It would put {kilograms(load)} on {base}, which carries only {kilograms(capacity)}."
    :unsteady => "It would tip over on {base}."
    else => "Those parts don't fit together on {base}."
  }
}

// `base` is the largest that was allowed. If there's a bigger one, then this one is locked or was
// being swapped in.
fn what_to_try(base: Part, is_locked: Bool) -> Str {
  if parts_of(:base).all(other => other.width <= base.width) {
    return "Untick a chore, or choose other parts."
  }

  if is_locked { "Unlock the base." } else { "Choose a bigger base." }
}

// The reason for a refusal, in a few words.
pub fn in_brief(refusal: Refusal) -> Str {
  match refusal {
    :locked(_) => "Unlock to swap"
    :clash(_) => "Clashes with a lock"
    :no_room => "No room for the chores"
    :unsupported(trouble) => match trouble.fault {
      :underpowered(_, _) => "Not enough power"
      :overloaded(_, _) => "Too heavy"
      :unsteady => "Would tip over"
      else => "Doesn't fit"
    }
  }
}

// What's tried for each kind of change, and in what order. The first attempt that gives a robot
// wins, and Lightning jars are a last resort. growing.stet has the attempts themselves.
//
// A straight swap and a move aren't here. They need no plan, and are only `refitted`.
part of design

// The planner moves as little as it can, and a swap that moves more may stand up.
fn Grower.grow_for_tick(take self, chore: Chore) -> Design {
  found = @usual_plans(:tin_only) else @nearest_swap(chore) else @usual_plans(:jars_too)
  @settle_on(found)
}

// A new arm that matches the others may bring a heavier tool, where the lightest wouldn't. The
// robot works as it is, so no other is worth a jar.
fn Grower.grow_for_untick(take self) -> Design {
  found = @usual_plans(:tin_only) else @light_plan(:tin_only)
  @settle_on(found)
}

// The usual plans match new limbs to the old, which may be too heavy, and tend to give a chore to
// the same hand, where another might balance. The part is the customer's, so no other swap will do.
fn Grower.grow_for_swap(take self, place: Place, part: Part) -> Design {
  found = @usual_plans(:tin_only)
    else @light_plan(:tin_only)
    else @stand_in_plans(place, part, :tin_only)
    else @usual_plans(:jars_too)
    else @light_plan(:jars_too)
    else @stand_in_plans(place, part, :jars_too)
  @settle_on(found)
}

// It isn't enough that the robot works, since it has to be a new one. It starts with no tools, so
// there are none to spare.
fn Grower.grow_anew(self) -> Design? { @rerolls(:tin_only) else @rerolls(:jars_too) }

// The robot that was `found` gives way to one that leaves more tools alone, if there is one.
fn Grower.settle_on(self, found: Design?) -> Design {
  planned = found else fail @refusal
  @gentler_than(planned) else planned
}

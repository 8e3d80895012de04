part of support

// `build` has just the parts that `plan` has, but for its base, the number of its wheels and the
// batteries that the workshop adds.
pub spec fn is_refit_of(build: Build, plan: Build) -> Bool {
  every place: Place {
    match place.kind {
      :base => true
      :wheel if place != :wheel_1 => true
      :battery => is_refilled(build, place, plan.get(place))
      else => build.get(place) == plan.get(place)
    }
  }
}

// A bay that was free or had a Tin battery may get one of those, a jar or nothing. Another battery
// goes only if the base has no bay for it.
pub spec fn is_refilled(build: Build, bay: Place, was: Part?) -> Bool {
  now = build.get(bay)
  now == was
    or (now is none and not has_socket(build, bay))
    or ((was is none or was == :tin_cell)
      and (now is none or now == :tin_cell or now == :lightning_jar))
}

pub spec fn adds_no_jars(build: Build, plan: Build) -> Bool {
  every bay: Place {
    bay.kind != :battery or build.get(bay) != :lightning_jar or plan.get(bay) == :lightning_jar
  }
}

pub spec fn is_tin_refit_of(build: Build, plan: Build) -> Bool {
  is_refit_of(build, plan) and adds_no_jars(build, plan)
}

// On that base, the plan is short of power with a Tin battery in every free bay.
pub spec fn needs_jars(plan: Build, base: Part) -> Bool {
  any tried: Build {
    is_tin_refit_of(tried, plan)
      and tried.get(:base) == base
      and is_powered_or_full(tried)
      and not physics.has_power(tried)
  }
}

// `build` is `plan` with Tin batteries in its first free bays, and with no more of them than it
// needs.
pub spec fn is_topped_up(build: Build, plan: Build) -> Bool {
  keeps(build, plan) and every added, part in build {
    plan.has(added)
      or (part == :tin_cell
        and is_free_bay(plan, added)
        and physics.supply(build) - Part.tin_cell.supply() < physics.demand(build)
        and every bay: Place { not is_free_bay(build, bay) or Int(bay) > Int(added) })
  }
}

// The plan works as it is, or would with the batteries that it needs.
pub spec fn needs_only_batteries(plan: Build, chores: Set<Chore>) -> Bool {
  any better: Build { is_topped_up(better, plan) and works(better, chores) }
}

// The build was tried on that base and has that fault. If it's short of power, every bay is full.
pub spec fn shows(tried: Build, chores: Set<Chore>, trouble: Unsupported) -> Bool {
  tried.get(:base) == trouble.base
    and has_fault(tried, chores, trouble.fault)
    and is_powered_or_full(tried)
}

// If the fault is a lack of power, no bay is left where a jar could go.
pub spec fn has_tried_jars(tried: Build, fixed: Build, fault: Fault) -> Bool {
  fault is not :underpowered(_, _) or every bay: Place { not is_open_bay(tried, fixed, bay) }
}

// The plan has the fixed parts, and can have that base.
pub spec fn agrees(plan: Build, fixed: Build, base: Part) -> Bool {
  keeps(plan, fixed) and (not fixed.has(:base) or fixed.get(:base) == base)
}

spec fn is_powered_or_full(build: Build) -> Bool {
  physics.has_power(build) or every bay: Place { not is_free_bay(build, bay) }
}

// The two differ only in which bays have a Tin battery, and none of those is fixed.
spec fn differs_in_batteries(build: Build, bare: Build, fixed: Build) -> Bool {
  every place: Place {
    build.get(place) == bare.get(place)
      or (place.kind == :battery
        and not fixed.has(place)
        and (not build.has(place) or build.get(place) == :tin_cell)
        and (not bare.has(place) or bare.get(place) == :tin_cell))
  }
}

// The two differ only in jars, each of which is in a bay that was free or had a Tin battery.
spec fn only_gains_jars(jarred: Build, plan: Build) -> Bool {
  every place: Place {
    jarred.get(place) == plan.get(place)
      or (place.kind == :battery
        and jarred.get(place) == :lightning_jar
        and (not plan.has(place) or plan.get(place) == :tin_cell))
  }
}

spec fn Trial.is_consistent(self) -> Bool { agrees(@plan, @fixed, @base) }

// The plan is on its own base, and needs nothing but Tin batteries, or nothing at all.
spec fn Trial.is_ready(self) -> Bool {
  @is_consistent()
    and is_assembled(@plan)
    and @plan.get(:base) == @base
    and needs_only_batteries(@plan, @chores)
}

// The build is the plan on this base, with no new batteries but those that are allowed.
spec fn Trial.allows(self, build: Build, batteries: Batteries) -> Bool {
  is_refit_of(build, @plan)
    and build.get(:base) == @base
    and (batteries == :jars_too or adds_no_jars(build, @plan))
}

// The robot has the chores and the fixed parts, and is one that the trial allows.
spec fn Trial.can_give(self, found: Robot, batteries: Batteries) -> Bool {
  found.chores == @chores
    and keeps(found.build, @fixed)
    and (not @is_consistent() or @allows(found.build, batteries))
}

// Some build that the trial allows has that fault, and has had every jar that it could.
spec fn Trial.can_show(self, fault: Fault, batteries: Batteries) -> Bool {
  not @is_consistent() or any tried: Build {
    @allows(tried, batteries)
      and keeps(tried, @fixed)
      and shows(tried, @chores, Unsupported { base: @base, fault })
      and (batteries == :tin_only or has_tried_jars(tried, @fixed, fault))
  }
}

proof fn topping_up_works(topped: Build, bare: Build, plan: Build, chores: Set<Chore>) {
  require layout.is_same(bare, plan), plan.has(:base), needs_only_batteries(plan, chores)
  require is_topped_up(topped, bare), is_powered_or_full(topped)
  claim works(topped, chores)

  prove every better: Build {
    if is_topped_up(better, plan) and works(better, chores) { works(topped, chores) }
  } by {
    one_way_to_top_up(better, topped, plan, bare)
    robot.same_parts_work_alike(better, topped, chores)
  }
}

// If a build that has enough power is one way to top up a plan, there's no other.
proof fn one_way_to_top_up(one: Build, other: Build, plan: Build, same_plan: Build) {
  require layout.is_same(same_plan, plan),
    plan.has(:base),
    is_topped_up(one, plan),
    is_topped_up(other, same_plan)
  require physics.has_power(one), is_powered_or_full(other)
  claim one == other

  prove every place: Place { plan.get(place) == same_plan.get(place) }
  prove is_topped_up(other, plan)
  prove every bay: Place { one.has(bay) or not other.has(bay) } by {
    if other.has(bay) and not one.has(bay) { has_a_battery_more(other, one, plan, bay) }
  }

  prove every bay: Place { other.has(bay) or not one.has(bay) } by {
    if one.has(bay) and not other.has(bay) {
      has_a_battery_more(one, other, plan, bay)
      prove is_free_bay(other, bay)
    }
  }

  prove every place: Place { one.get(place) == other.get(place) }
}

proof fn has_a_battery_more(more: Build, fewer: Build, plan: Build, bay: Place) {
  require is_topped_up(more, plan), is_topped_up(fewer, plan), more.has(bay), not fewer.has(bay)
  claim physics.demand(more) == physics.demand(fewer)
  claim physics.supply(more) >= physics.supply(fewer) + Part.tin_cell.supply()

  prove more.get(:base) == plan.get(:base) and fewer.get(:base) == plan.get(:base)
  prove is_free_bay(fewer, bay)
  prove every place, part in fewer { more.get(place) == part } by {
    if not plan.has(place) {
      prove Int(bay) > Int(place)
      prove not is_free_bay(more, place)
    }
  }

  physics.by_place(more)
  physics.by_place(fewer)
  sum_same(
    Place.all,
    place => physics.demand_at(more, place),
    place => physics.demand_at(fewer, place),
  )
  sum_le(
    Place.all,
    place => physics.supply_at(fewer, place) + if place == bay { 40 } else { 0 },
    place => physics.supply_at(more, place),
  )
  sum_differs_at(
    Place.all,
    Int(bay),
    place => physics.supply_at(fewer, place) + if place == bay { 40 } else { 0 },
    place => physics.supply_at(fewer, place),
  )
}

proof fn one_more_battery(plan: Build, before: Build, after: Build, bay: Place) {
  require is_topped_up(before, plan), is_free_bay(before, bay)
  require every other: Place { Int(other) >= Int(bay) or not is_free_bay(before, other) }
  require every place: Place {
    after.get(place) == if place == bay { some(Part.tin_cell) } else { before.get(place) }
  }

  require physics.supply(after) - Part.tin_cell.supply() < physics.demand(after)
  claim is_topped_up(after, plan)

  prove before.get(:base) == plan.get(:base) and after.get(:base) == plan.get(:base)
  prove is_free_bay(plan, bay)
  prove every other: Place {
    is_free_bay(after, other) == (other != bay and is_free_bay(before, other))
  }
}

// The claim that a swap is accepted isn't empty: it covers each plan that works as it is, and each
// that one more battery would do for.
pub proof fn some_plans_need_only_batteries(
  plan: Build,
  better: Build,
  bay: Place,
  chores: Set<Chore>,
) {
  claim if works(plan, chores) { needs_only_batteries(plan, chores) }
  claim if not physics.has_power(plan)
      and is_free_bay(plan, bay)
      and (every other: Place { Int(other) >= Int(bay) or not is_free_bay(plan, other) })
      and (every place: Place {
        better.get(place) == if place == bay { some(Part.tin_cell) } else { plan.get(place) }
      })
      and works(better, chores) {
    needs_only_batteries(plan, chores)
  } by {
    physics.one_more_part(plan, better, bay, Part.tin_cell)
    one_more_battery(plan, plan, better, bay)
  }
}

// A build that's short of power with jars would be short with any other batteries in their bays.
pub proof fn no_battery_beats_a_jar(jarred: Build, other: Build) {
  require not physics.has_power(jarred)
  require every place: Place {
    other.get(place) == jarred.get(place)
      or (jarred.get(place) == :lightning_jar
        and (other.get(place)?.kind() else :battery) == :battery)
  }

  claim not physics.has_power(other)

  prove every part: Part {
    part.kind() != :battery or (part.watts == 0 and part.supply() <= Part.lightning_jar.supply())
  }

  physics.by_place(jarred)
  physics.by_place(other)
  sum_same(
    Place.all,
    place => physics.demand_at(other, place),
    place => physics.demand_at(jarred, place),
  )
  sum_le(
    Place.all,
    place => physics.supply_at(other, place),
    place => physics.supply_at(jarred, place),
  )
}

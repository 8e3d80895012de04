part of design

spec fn is_swap_of(after: Design, before: Design, place: Place, part: Part) -> Bool {
  after.robot.build.get(place.lead()) == part
    and respects_locks(after, before)
    and after.robot.chores == before.robot.chores
    and leaves_the_rest(after.robot.build, before.robot, place, part)
    and respects_batteries(after.robot.build, before.robot.build, place)
}

spec fn is_equipped_for(after: Design, before: Design, chore: Chore) -> Bool {
  respects_locks(after, before)
    and after.robot.chores == before.robot.chores
    and robot.is_done(after.robot.build, chore)
    and respects_batteries(after.robot.build, before.robot.build, none)
}

// Each bay that isn't fixed has its liked battery, or one that the workshop may put there.
spec fn refills(build: Build, fixed: Build, liked: Build) -> Bool {
  every bay: Place {
    bay.kind != :battery or fixed.has(bay) or is_refilled(build, bay, liked.get(bay))
  }
}

// `after` has the design's locks, and the wish's chores, fixed parts and batteries. Unless jars are
// allowed, it has none that the wish didn't bring.
spec fn Grower.is_granted_by(self, after: Design, batteries: Batteries) -> Bool {
  build = after.robot.build
  respects_locks(after, @design)
    and after.robot.chores == @wish.chores
    and keeps(build, @wish.fixed)
    and refills(build, @wish.fixed, @wish.liked)
    and (batteries == :jars_too or every bay: Place {
      bay.kind != :battery
        or @wish.fixed.has(bay)
        or build.get(bay) != :lightning_jar
        or @wish.liked.get(bay) == :lightning_jar
    })
}

// If the locked batteries are fixed and the others are liked, then what's known of the fixed and
// liked ones holds of the design's.
proof fn batteries_of_a_wish(design: Design, swapped: Place?, fixed: Build, liked: Build) {
  require every bay: Place {
    bay.kind != :battery
      or swapped == bay
      or (liked.get(bay) == design.robot.build.get(bay)
        and fixed.get(bay)
          == if design.locks.has(bay) { design.robot.build.get(bay) } else { none })
  }

  claim every build: Build {
    if keeps(build, fixed) and refills(build, fixed, liked) {
      respects_batteries(build, design.robot.build, swapped)
    }
  }

  claim every tried: Build {
    every fault: Fault {
      if support.has_tried_jars(tried, fixed, fault) {
        is_out_of_bays(tried, fault, design, swapped)
      }
    }
  }
}

spec fn is_true_of(refusal: Refusal, wish: Wish, batteries: Batteries) -> Bool {
  match refusal {
    :no_room => true
    :unsupported(trouble) => trouble.base == (wish.fixed.get(:base) else Part.barge)
      and any tried: Build {
        keeps(tried, wish.fixed)
          and shows(tried, wish.chores, trouble)
          and (batteries == :tin_only
            or (refills(tried, wish.fixed, wish.liked)
              and support.has_tried_jars(tried, wish.fixed, trouble.fault)))
      }
    else => false
  }
}

proof fn straight_swap_fits(before: Robot, place: Place, part: Part, bare: Build) {
  require is_straight(before, place, part)
  require is_bare_swap(bare, before.build, place, part)
  claim is_assembled(bare) and bare.get(place.lead()) == part

  robot.is_in_its_socket(before.build, place)
  spec was = layout.part_in(before.build, place)
  prove part.plug() == was.plug()
    and every socket: Place { part.socket(socket) == was.socket(socket) }
  prove every other, fitted in before.build { other.lead() != place.lead() or fitted == was }

  robot.alike_parts_fit_alike(before.build, bare)
}

// No part was changed to save power, and a wider base only has more wheels, so a battery has been
// added.
proof fn power_comes_from_a_new_battery(after: Build, bare: Build) {
  require is_assembled(after), is_assembled(bare), support.is_tin_refit_of(after, bare)
  require layout.part_in(after, :base).axles() >= layout.part_in(bare, :base).axles()
  require physics.has_power(after)
  claim physics.has_power(bare) or has_new_battery(after, bare)

  physics.by_place(after)
  physics.by_place(bare)
  prove every place: Place {
    physics.demand_at(bare, place) <= physics.demand_at(after, place)
  } by {
    if bare.has(place) {
      robot.is_in_its_socket(bare, place)
      if place.kind == :wheel {
        robot.is_in_its_socket(after, :base)
        robot.is_filled(after, place)
        robot.is_in_its_socket(after, place)
      }
    }
  }

  sum_le(
    Place.all,
    place => physics.demand_at(bare, place),
    place => physics.demand_at(after, place),
  )
  if every bay: Place { bare.has(bay) or after.get(bay) != :tin_cell } {
    prove every place: Place {
      physics.supply_at(after, place) <= physics.supply_at(bare, place)
    } by {
      if after.has(place) {
        robot.is_in_its_socket(after, place)
        prove physics.supply_at(bare, place) >= 0
        prove if place.kind == :battery {
          after.get(place) == bare.get(place)
        } else {
          physics.supply_at(after, place) == 0
        }
      }
    }

    sum_le(
      Place.all,
      place => physics.supply_at(after, place),
      place => physics.supply_at(bare, place),
    )
  }
}

proof fn refit_is_the_swap(design: Design, place: Place, part: Part, fixed: Build, bare: Build) {
  require is_bare_swap(bare, design.robot.build, place, part)
  require every other: Place { fixed.get(other) == demanded(design, place, part, other) }
  claim every build: Build {
    if is_refit_of(build, bare) and keeps(build, fixed) { is_attempt(build, design, place, part) }
  }

  claim every tried: Build {
    every fault: Fault {
      if support.has_tried_jars(tried, fixed, fault) { is_out_of_bays(tried, fault, design, place) }
    }
  }

  batteries_of_a_wish(design, place, fixed, bare)
}

// The claims on a swap share `is_straight`, `stays` and `keeps_its_workers` with its code. So these
// lemmas say again, in terms of sockets, what those have to mean.

// A swap is straight if the robot would still fit together and do its chores with nothing else
// changed.
pub proof fn plain_swaps_are_straight(before: Robot, place: Place, part: Part, bare: Build) {
  require place != :base, before.build.has(place), is_bare_swap(bare, before.build, place, part)
  require is_assembled(bare), robot.does_all(bare, before.chores)
  claim is_straight(before, place, part)

  spec was = layout.part_in(before.build, place)
  robot.is_in_its_socket(before.build, place)
  robot.is_in_its_socket(bare, place)
  prove part.kind() == was.kind()
  if place.kind is :arm | :body {
    prove every other: Place {
      if other.host() == place { part.socket(other) == was.socket(other) }
    } by {
      robot.same_guest_same_socket(before.build, bare, place, other)
    }

    prove part.socket(:arm_3) == was.socket(:arm_3) and part.socket(:arm_5) == was.socket(:arm_5)
    prove any hand: Place { hand.host() == place }
  }

  prove part.wrist() == was.wrist() and part.shoulders() == was.shoulders()
  prove every other, fitted in bare {
    every chore: Chore {
      if can_do(fitted, chore) and fitted != part {
        before.build.get(other.lead()) == fitted and stays(before.build, place, part, other.lead())
      }
    }
  } by {
    spec lead = other.lead()
    robot.is_in_its_socket(bare, other)
    prove fitted.kind() is not :base | :battery
    prove lead == lead.lead() and lead != place.lead() and lead.kind == other.kind
    what_fits_stays(before.build, place, part, lead)
  }

  workers_are_those_that_stay(before, place, part)
}

// A part stays unless it doesn't fit the new one, or its arm has no socket on the new body.
pub proof fn what_fits_stays(build: Build, place: Place, part: Part, other: Place) {
  require is_assembled(build), build.has(place), build.has(other), part.kind() == place.kind
  require other.kind is not :base | :battery, other == other.lead(), other != place.lead()

  spec was = layout.part_in(build, other)
  spec is_misfit = (other.host() == place and not parts.fits(was, part, other))
    or (place.host() == other and not parts.fits(part, was, place))
    or (other.host() is some(arm)
      and arm.host() == place
      and arm.kind == :arm
      and part.socket(arm) is none)
  claim stays(build, place, part, other) == not is_misfit by { cases other.kind }

  robot.is_in_its_socket(build, place)
  robot.is_in_its_socket(build, other)
}

pub proof fn workers_are_those_that_stay(before: Robot, place: Place, part: Part) {
  claim keeps_its_workers(before, place, part) == every chore in before.chores {
    can_do(part, chore) or any other, was in before.build {
      can_do(was, chore) and stays(before.build, place, part, other)
    }
  }
}

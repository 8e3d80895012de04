part of design

spec fn is_swap_of(after: Design, before: Design, place: Place, part: Part) -> Bool {
  after.robot.build.get(place.lead()) == part
    and respects_locks(after, before)
    and after.robot.chores == before.robot.chores
    and leaves_the_rest(after.robot.build, before.robot, place, part)
}

spec fn is_true_of(refusal: Refusal, wish: Wish) -> Bool {
  match refusal {
    :no_room => true
    :unsupported(trouble) => trouble.base == (wish.fixed.get(:base) else Part.barge)
      and any tried: Build {
        keeps(tried, wish.fixed) and shows(tried, wish.chores, trouble)
      }
    else => false
  }
}

proof fn straight_swap_fits(before: Robot, place: Place, part: Part, bare: Build) {
  require is_straight(before, place, part)
  require is_bare_swap(bare, before.build, place, part)
  claim is_assembled(bare) and bare.get(place.lead()) == part

  robot.is_in_its_socket(before.build, place)
  spec was = layout.part_in(before.build, place)
  prove part.plug() == was.plug()
    and every socket: Place { part.socket(socket) == was.socket(socket) }
  prove every other, fitted in before.build { other.lead() != place.lead() or fitted == was }

  robot.alike_parts_fit_alike(before.build, bare)
}

// No part was changed to save power, and a wider base only has more wheels, so a battery has been
// added.
proof fn power_comes_from_a_new_battery(after: Build, bare: Build) {
  require is_assembled(after), is_assembled(bare), is_refit_of(after, bare)
  require layout.part_in(after, :base).axles() >= layout.part_in(bare, :base).axles()
  require physics.has_power(after)
  claim physics.has_power(bare) or has_new_battery(after, bare)

  physics.by_place(after)
  physics.by_place(bare)
  prove every place: Place {
    physics.demand_at(bare, place) <= physics.demand_at(after, place)
  } by {
    if bare.has(place) {
      robot.is_in_its_socket(bare, place)
      if place.kind == :wheel {
        robot.is_in_its_socket(after, :base)
        robot.is_filled(after, place)
        robot.is_in_its_socket(after, place)
      }
    }
  }

  sum_le(
    Place.all,
    place => physics.demand_at(bare, place),
    place => physics.demand_at(after, place),
  )
  if every bay: Place { bare.has(bay) or after.get(bay) != standard_battery } {
    prove every place: Place {
      physics.supply_at(after, place) <= physics.supply_at(bare, place)
    } by {
      if after.has(place) {
        robot.is_in_its_socket(after, place)
        prove physics.supply_at(bare, place) >= 0
        prove if place.kind == :battery {
          after.get(place) == bare.get(place)
        } else {
          physics.supply_at(after, place) == 0
        }
      }
    }

    sum_le(
      Place.all,
      place => physics.supply_at(after, place),
      place => physics.supply_at(bare, place),
    )
  }
}

proof fn refit_leaves_the_rest(after: Build, bare: Build, before: Robot, place: Place, part: Part) {
  require is_refit_of(after, bare), is_bare_swap(bare, before.build, place, part)
  claim leaves_the_rest(after, before, place, part)
}

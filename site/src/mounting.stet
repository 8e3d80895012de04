// Puts a plan on a base. Each axle gets a wheel, and a battery that has no bay there comes off.
part of support

fn mount(base: Part, take plan: Build, fixed: Build) -> Build {
  spec is_consistent = agrees(old plan, fixed, base)
  claim keeps(result, fixed)
  claim if is_consistent { result.get(:base) == base }
  claim if is_consistent {
    every place: Place {
      place.kind == :base
        or (place.kind == :wheel and place != :wheel_1)
        or result.get(place) == plan.get(place)
        or (place.kind == :battery and not result.has(place) and place.number > base.bays())
    }
  }

  claim if is_consistent and is_assembled(plan) and plan.get(:base) == base {
    layout.is_same(result, plan)
  }

  prove if is_assembled(plan) {
    every place, _ in plan {
      place.kind != :battery or plan.get(:base) != base or place.number <= base.bays()
    }
  }

  plan[Place.base] = base
  plan.retain((place, _) => place.kind != :battery or place.number <= base.bays())
  fill_axles(edit plan)
  spec filled = plan
  for place, part in fixed {
    invariant every other: Place {
      plan.get(other)
        == if fixed.has(other) and not _rest.has(other) {
          fixed.get(other)
        } else {
          filled.get(other)
        }
    }

    plan[place] = part
  }

  prove if is_consistent and is_assembled(old plan) and (old plan).get(:base) == base {
    every place: Place { plan.get(place) == (old plan).get(place) }
  } by {
    robot.has_a_frame(old plan)
    prove every place: Place { filled.get(place) == (old plan).get(place) } by {
      if place.kind == :wheel and has_socket(old plan, place) {
        robot.is_in_its_socket(old plan, place)
      }
    }
  }

  plan
}

// A plan names only the first wheel, since the base decides how many there are.
fn fill_axles(edit build: Build) {
  claim every place: Place {
    build.get(place)
      == if place.kind == :wheel and has_socket(old build, place) and (old build).has(:wheel_1) {
        (old build).get(:wheel_1)
      } else {
        (old build).get(place)
      }
  }

  wheel = build.get(:wheel_1) else return
  for done, place in Place.all {
    invariant every other: Place {
      build.get(other)
        == if Int(other) < done and other.kind == :wheel and has_socket(old build, other) {
          some(wheel)
        } else {
          (old build).get(other)
        }
    }

    if place.kind == :wheel and has_socket(build, place) { build[place] = wheel }
  }
}

// Adds batteries and enlarges the base until a planned robot can support itself.
import ./chores { Chore }
import ./layout { Build, keeps }
import ./parts { Part }
import ./physics
import ./places { Place, places_of }
import ./robot { Fault, Robot, has_fault, has_socket, is_assembled, works }

part batteries, mounting, proofs/support

// The batteries that the workshop may add.
pub type Batteries = tin_only | jars_too

// Why a plan couldn't stand on `base`, which is the largest one that it was allowed.
pub data Unsupported { base: Part, fault: Fault }

// Stands `plan` on the first of `bases` that will do. The parts that are `fixed` stay as they are.
// It adds jars only on the last base, and only if Tin batteries can't power it.
pub fn support(
  plan: Build,
  chores: Set<Chore>,
  fixed: Build,
  bases: [Part],
  batteries: Batteries,
) -> Robot {
  require not bases.is_empty()
  spec is_consistent = every base in bases { agrees(plan, fixed, base) }
  spec is_ready = is_consistent
    and is_assembled(plan)
    and plan.get(:base) == bases[0]
    and needs_only_batteries(plan, chores)
  claim if succeeds { result.chores == chores and keeps(result.build, fixed) }
  claim if succeeds and is_consistent {
    is_refit_of(result.build, plan) and any base in bases { result.build.get(:base) == base }
  }

  claim if succeeds and is_consistent and not adds_no_jars(result.build, plan) {
    batteries == :jars_too
      and result.build.get(:base) == bases[bases.size - 1]
      and needs_jars(plan, bases[bases.size - 1])
  }

  // A refusal is about the last base, and is true.
  claim if fails trouble and is_consistent {
    trouble.base == bases[bases.size - 1] and any tried: Build {
      is_refit_of(tried, plan)
        and keeps(tried, fixed)
        and shows(tried, chores, trouble)
        and (batteries == :tin_only or has_tried_jars(tried, fixed, trouble.fault))
    }
  }

  // A plan that needs nothing but Tin batteries, or nothing at all, stays on its base.
  claim if is_ready {
    succeeds and result.build.get(:base) == bases[0] and adds_no_jars(result.build, plan)
  }

  for base in bases[..bases.size - 1] {
    return robot_on(base, plan, chores, fixed) catch _ { continue }
  }

  base = bases[bases.size - 1]
  steadied_on(base, plan, chores, fixed) catch fault {
    if batteries == :jars_too and fault is :underpowered(used, supplied) {
      return jarred_on(base, plan, chores, fixed, used - supplied) catch last_fault {
        fail Unsupported { base, fault: last_fault }
      }
    }

    fail Unsupported { base, fault }
  }
}

// Looks for the fewest Lightning jars that make the robot work, with Tin batteries beside them. It
// needs `shortfall` more watts than Tin batteries give. If jars can give those but it still doesn't
// work, the fault is the one that it has with the fewest.
fn jarred_on(base: Part, plan: Build, chores: Set<Chore>, fixed: Build, shortfall: Int) -> Robot {
  spec is_consistent = agrees(plan, fixed, base)
  claim if succeeds { result.chores == chores and keeps(result.build, fixed) }
  claim if succeeds and is_consistent {
    is_refit_of(result.build, plan) and result.build.get(:base) == base
  }

  claim if fails fault and is_consistent {
    fails_with_jars(plan, chores, fixed, Unsupported { base, fault })
  }

  bare = stand_on(base, copy plan, fixed)
  bays = open_bays(bare, fixed)
  prove if is_consistent {
    every bay in bays { not plan.has(bay) or plan.get(bay) == :tin_cell }
  }

  fewest = shortfall.ceil_div(Part.lightning_jar.supply() - Part.tin_cell.supply())
  var first_fault: Fault? = none
  for chosen in subsets(bays, fewest) {
    invariant if is_consistent and first_fault is some(fault) {
      fails_with_jars(plan, chores, fixed, Unsupported { base, fault })
    }

    jarred = with_jars(copy plan, chosen)
    prove if is_consistent {
      agrees(jarred, fixed, base) and only_gains_jars(jarred, plan)
    }

    return steadied_on(base, jarred, chores, fixed) catch fault {
      if first_fault is none and fault is not :underpowered(_, _) { first_fault = fault }

      // Another jar outweighs the Tin batteries that it makes spare, so it can't lighten the load.
      if fault is :overloaded(_, _) { break }
      continue
    }
  }

  if first_fault is some(fault) { fail fault }

  // No number of jars gives the power, so this fails with the most watts that there could be.
  strongest = with_jars(copy bare, bays)
  prove if is_consistent {
    is_refit_of(strongest, plan) and keeps(strongest, fixed) and strongest.get(:base) == base
  }

  prove if is_consistent {
    every bay: Place { not is_open_bay(strongest, fixed, bay) }
  }

  Robot(strongest, copy chores)
}

// Does the best that Tin batteries can on this base.
fn steadied_on(base: Part, plan: Build, chores: Set<Chore>, fixed: Build) -> Robot {
  spec is_consistent = agrees(plan, fixed, base)
  claim if succeeds { result.chores == chores and keeps(result.build, fixed) }
  claim if succeeds and is_consistent {
    is_tin_refit_of(result.build, plan) and result.build.get(:base) == base
  }

  claim if fails fault and is_consistent {
    any tried: Build {
      is_tin_refit_of(tried, plan)
        and keeps(tried, fixed)
        and shows(tried, chores, Unsupported { base, fault })
    }
  }

  claim if is_consistent
      and is_assembled(plan)
      and plan.get(:base) == base
      and needs_only_batteries(plan, chores) {
    succeeds
  }

  robot_on(base, plan, chores, fixed) catch fault {
    steadied = if fault == :unsteady { ballasted_on(base, plan, chores, fixed) } else { none }
    steadied else fail fault
  }
}

// Looks for the fewest Tin batteries, in any of the bays, that keep the robot upright.
fn ballasted_on(base: Part, plan: Build, chores: Set<Chore>, fixed: Build) -> Robot? {
  claim if result is some(found) { found.chores == chores and keeps(found.build, fixed) }
  claim if result is some(found) and agrees(plan, fixed, base) {
    is_tin_refit_of(found.build, plan) and found.build.get(:base) == base
  }

  builds = ways_to_fill_bays(stand_on(base, copy plan, fixed), fixed)
  for build in builds.sorted_by(build => build.size) {
    return Robot(copy build, copy chores) catch _ { continue }
  }

  none
}

// Each open bay is tried with a Tin battery and without.
fn ways_to_fill_bays(bare: Build, fixed: Build) -> List<Build> {
  claim every build in result { differs_in_batteries(build, bare, fixed) }

  var builds: List<Build> = [bare]
  for bay in places_of(:battery) {
    invariant every build in builds { differs_in_batteries(build, bare, fixed) }

    if is_open_bay(bare, fixed, bay) { builds += builds.map(build => with_bay_toggled(build, bay)) }
  }

  builds
}

fn with_bay_toggled(take build: Build, bay: Place) -> Build {
  if build.swap_remove(bay) is none { build[bay] = :tin_cell }
  build
}

// The spare batteries come out, unless the robot needs their weight to stay upright.
fn robot_on(base: Part, plan: Build, chores: Set<Chore>, fixed: Build) -> Robot {
  spec is_consistent = agrees(plan, fixed, base)
  spec is_ready = is_consistent
    and is_assembled(plan)
    and plan.get(:base) == base
    and needs_only_batteries(plan, chores)
  claim if succeeds { result.chores == chores and keeps(result.build, fixed) }
  claim if succeeds and is_consistent {
    is_tin_refit_of(result.build, plan) and result.build.get(:base) == base
  }

  claim if fails fault and is_consistent {
    any tried: Build {
      is_tin_refit_of(tried, plan)
        and keeps(tried, fixed)
        and shows(tried, chores, Unsupported { base, fault })
    }
  }

  claim if is_ready { succeeds }

  bare = stand_on(base, copy plan, fixed)
  var with_spares = copy bare
  add_batteries(edit with_spares)
  var trimmed = copy with_spares
  had_spares = remove_spare_batteries(edit trimmed, fixed)

  prove if is_consistent {
    is_tin_refit_of(with_spares, plan) and is_tin_refit_of(trimmed, plan)
  }

  prove if is_ready { works(with_spares, chores) } by {
    topping_up_works(with_spares, bare, plan, chores)
  }

  Robot(trimmed, copy chores) catch fault {
    if not had_spares { fail fault }
    Robot(with_spares, copy chores) catch _ { fail fault }
  }
}

// Adds batteries and enlarges the base until a planned robot can support itself.
import ./chores { Chore }
import ./layout { Build, keeps }
import ./parts { Part }
import ./physics
import ./places { Place, places_of }
import ./robot { Fault, Robot, has_fault, has_socket, is_assembled, works }

part proofs/support

// The batteries that the workshop may add.
pub type Batteries = tin_only | jars_too

// Why a plan couldn't stand on `base`, which is the largest one that it was allowed.
pub data Unsupported { base: Part, fault: Fault }

// `build` has just the parts that `plan` has, but for its base, the number of its wheels and the
// batteries that the workshop adds.
pub spec fn is_refit_of(build: Build, plan: Build) -> Bool {
  every place: Place {
    match place.kind {
      :base => true
      :wheel if place != :wheel_1 => true
      :battery => is_refilled(build, place, plan.get(place))
      else => build.get(place) == plan.get(place)
    }
  }
}

// A bay that was free or had a Tin battery may get one of those, a jar or nothing. Another battery
// goes only if the base has no bay for it.
pub spec fn is_refilled(build: Build, bay: Place, was: Part?) -> Bool {
  now = build.get(bay)
  now == was
    or (now is none and not has_socket(build, bay))
    or ((was is none or was == :tin_cell)
      and (now is none or now == :tin_cell or now == :lightning_jar))
}

pub spec fn adds_no_jars(build: Build, plan: Build) -> Bool {
  every bay: Place {
    bay.kind != :battery or build.get(bay) != :lightning_jar or plan.get(bay) == :lightning_jar
  }
}

pub spec fn is_tin_refit_of(build: Build, plan: Build) -> Bool {
  is_refit_of(build, plan) and adds_no_jars(build, plan)
}

// On that base, the plan is short of power with a Tin battery in every free bay.
pub spec fn needs_jars(plan: Build, base: Part) -> Bool {
  any tried: Build {
    is_tin_refit_of(tried, plan)
      and tried.get(:base) == base
      and is_powered_or_full(tried)
      and not physics.has_power(tried)
  }
}

// `build` is `plan` with Tin batteries in its first free bays, and with no more of them than it
// needs.
pub spec fn is_topped_up(build: Build, plan: Build) -> Bool {
  keeps(build, plan) and every added, part in build {
    plan.has(added)
      or (part == :tin_cell
        and is_free_bay(plan, added)
        and physics.supply(build) - Part.tin_cell.supply() < physics.demand(build)
        and every bay: Place { not is_free_bay(build, bay) or Int(bay) > Int(added) })
  }
}

// The plan works as it is, or would with the batteries that it needs.
pub spec fn needs_only_batteries(plan: Build, chores: Set<Chore>) -> Bool {
  any better: Build { is_topped_up(better, plan) and works(better, chores) }
}

// The build was tried on that base and has that fault. If it's short of power, every bay is full.
pub spec fn shows(tried: Build, chores: Set<Chore>, trouble: Unsupported) -> Bool {
  tried.get(:base) == trouble.base
    and has_fault(tried, chores, trouble.fault)
    and is_powered_or_full(tried)
}

// If the fault is a lack of power, no bay is left where a jar could go.
pub spec fn has_tried_jars(tried: Build, fixed: Build, fault: Fault) -> Bool {
  fault is not :underpowered(_, _) or every bay: Place { not is_open_bay(tried, fixed, bay) }
}

// The plan has the fixed parts, and can have that base.
pub spec fn agrees(plan: Build, fixed: Build, base: Part) -> Bool {
  keeps(plan, fixed) and (not fixed.has(:base) or fixed.get(:base) == base)
}

spec fn is_powered_or_full(build: Build) -> Bool {
  physics.has_power(build) or every bay: Place { not is_free_bay(build, bay) }
}

// Stands `plan` on the first of `bases` that will do. The parts that are `fixed` stay as they are.
// It adds jars only on the last base, and only if Tin batteries can't power it.
pub fn support(
  plan: Build,
  chores: Set<Chore>,
  fixed: Build,
  bases: [Part],
  batteries: Batteries,
) -> Robot {
  require not bases.is_empty()
  spec is_consistent = every base in bases { agrees(plan, fixed, base) }
  spec is_ready = is_consistent
    and is_assembled(plan)
    and plan.get(:base) == bases[0]
    and needs_only_batteries(plan, chores)
  claim if succeeds { result.chores == chores and keeps(result.build, fixed) }
  claim if succeeds and is_consistent {
    is_refit_of(result.build, plan) and any base in bases { result.build.get(:base) == base }
  }

  claim if succeeds and is_consistent and not adds_no_jars(result.build, plan) {
    batteries == :jars_too
      and result.build.get(:base) == bases[bases.size - 1]
      and needs_jars(plan, bases[bases.size - 1])
  }

  // A refusal is about the last base, and is true.
  claim if fails trouble and is_consistent {
    trouble.base == bases[bases.size - 1] and any tried: Build {
      is_refit_of(tried, plan)
        and keeps(tried, fixed)
        and shows(tried, chores, trouble)
        and (batteries == :tin_only or has_tried_jars(tried, fixed, trouble.fault))
    }
  }

  // A plan that needs nothing but Tin batteries, or nothing at all, stays on its base.
  claim if is_ready {
    succeeds and result.build.get(:base) == bases[0] and adds_no_jars(result.build, plan)
  }

  for base in bases[..bases.size - 1] {
    return robot_on(base, plan, chores, fixed) catch _ { continue }
  }

  base = bases[bases.size - 1]
  steadied_on(base, plan, chores, fixed) catch fault {
    if batteries == :jars_too and fault is :underpowered(used, supplied) {
      return jarred_on(base, plan, chores, fixed, used - supplied) catch last_fault {
        fail Unsupported { base, fault: last_fault }
      }
    }

    fail Unsupported { base, fault }
  }
}

// Looks for the fewest Lightning jars that make the robot work, with Tin batteries beside them. It
// needs `shortfall` more watts than Tin batteries give. If jars can give those but it still doesn't
// work, the fault is the one that it has with the fewest.
fn jarred_on(base: Part, plan: Build, chores: Set<Chore>, fixed: Build, shortfall: Int) -> Robot {
  spec is_consistent = agrees(plan, fixed, base)
  claim if succeeds { result.chores == chores and keeps(result.build, fixed) }
  claim if succeeds and is_consistent {
    is_refit_of(result.build, plan) and result.build.get(:base) == base
  }

  claim if fails fault and is_consistent {
    fails_with_jars(plan, chores, fixed, Unsupported { base, fault })
  }

  bare = stand_on(base, copy plan, fixed)
  bays = open_bays(bare, fixed)
  prove if is_consistent {
    every bay in bays { not plan.has(bay) or plan.get(bay) == :tin_cell }
  }

  fewest = shortfall.ceil_div(Part.lightning_jar.supply() - Part.tin_cell.supply())
  var first_fault: Fault? = none
  for chosen in subsets(bays, fewest) {
    invariant if is_consistent and first_fault is some(fault) {
      fails_with_jars(plan, chores, fixed, Unsupported { base, fault })
    }

    jarred = with_jars(copy plan, chosen)
    prove if is_consistent {
      agrees(jarred, fixed, base) and only_gains_jars(jarred, plan)
    }

    return steadied_on(base, jarred, chores, fixed) catch fault {
      if first_fault is none and fault is not :underpowered(_, _) { first_fault = fault }

      // Another jar outweighs the Tin batteries that it makes spare, so it can't lighten the load.
      if fault is :overloaded(_, _) { break }
      continue
    }
  }

  if first_fault is some(fault) { fail fault }

  // No number of jars gives the power, so this fails with the most watts that there could be.
  strongest = with_jars(copy bare, bays)
  prove if is_consistent {
    is_refit_of(strongest, plan) and keeps(strongest, fixed) and strongest.get(:base) == base
  }

  prove if is_consistent {
    every bay: Place { not is_open_bay(strongest, fixed, bay) }
  }

  Robot(strongest, copy chores)
}

fn open_bays(build: Build, fixed: Build) -> List<Place> {
  claim every bay: Place { result.has(bay) == is_open_bay(build, fixed, bay) }

  places_of(:battery).filter(bay => is_open_bay(build, fixed, bay))
}

// Each way to choose at least `fewest` of the bays, with the smallest first.
fn subsets(bays: [Place], fewest: Int) -> List<List<Place>> {
  claim every chosen in result {
    every bay in chosen { bays.has(bay) }
  }

  var found: List<List<Place>> = [[]]
  for bay in bays { found += found.map(others => others + [bay]) }
  found.filter(chosen => chosen.size >= fewest).sorted_by(chosen => chosen.size)
}

fn with_jars(take build: Build, bays: [Place]) -> Build {
  claim every place: Place {
    result.get(place) == if bays.has(place) { some(Part.lightning_jar) } else { build.get(place) }
  }

  for bay in bays { build[bay] = :lightning_jar }
  build
}

// Does the best that Tin batteries can on this base.
fn steadied_on(base: Part, plan: Build, chores: Set<Chore>, fixed: Build) -> Robot {
  spec is_consistent = agrees(plan, fixed, base)
  claim if succeeds { result.chores == chores and keeps(result.build, fixed) }
  claim if succeeds and is_consistent {
    is_tin_refit_of(result.build, plan) and result.build.get(:base) == base
  }

  claim if fails fault and is_consistent {
    any tried: Build {
      is_tin_refit_of(tried, plan)
        and keeps(tried, fixed)
        and shows(tried, chores, Unsupported { base, fault })
    }
  }

  claim if is_consistent
      and is_assembled(plan)
      and plan.get(:base) == base
      and needs_only_batteries(plan, chores) {
    succeeds
  }

  robot_on(base, plan, chores, fixed) catch fault {
    steadied = if fault == :unsteady { ballasted_on(base, plan, chores, fixed) } else { none }
    steadied else fail fault
  }
}

// Looks for the fewest Tin batteries, in any of the bays, that keep the robot upright.
fn ballasted_on(base: Part, plan: Build, chores: Set<Chore>, fixed: Build) -> Robot? {
  claim if result is some(found) { found.chores == chores and keeps(found.build, fixed) }
  claim if result is some(found) and agrees(plan, fixed, base) {
    is_tin_refit_of(found.build, plan) and found.build.get(:base) == base
  }

  builds = ways_to_fill_bays(stand_on(base, copy plan, fixed), fixed)
  for build in builds.sorted_by(build => build.size) {
    return Robot(copy build, copy chores) catch _ { continue }
  }

  none
}

// Each open bay is tried with a Tin battery and without.
fn ways_to_fill_bays(bare: Build, fixed: Build) -> List<Build> {
  claim every build in result { differs_in_batteries(build, bare, fixed) }

  var builds: List<Build> = [bare]
  for bay in places_of(:battery) {
    invariant every build in builds { differs_in_batteries(build, bare, fixed) }

    if is_open_bay(bare, fixed, bay) { builds += builds.map(build => with_bay_toggled(build, bay)) }
  }

  builds
}

fn with_bay_toggled(take build: Build, bay: Place) -> Build {
  if build.swap_remove(bay) is none { build[bay] = :tin_cell }
  build
}

// The spare batteries come out, unless the robot needs their weight to stay upright.
fn robot_on(base: Part, plan: Build, chores: Set<Chore>, fixed: Build) -> Robot {
  spec is_consistent = agrees(plan, fixed, base)
  spec is_ready = is_consistent
    and is_assembled(plan)
    and plan.get(:base) == base
    and needs_only_batteries(plan, chores)
  claim if succeeds { result.chores == chores and keeps(result.build, fixed) }
  claim if succeeds and is_consistent {
    is_tin_refit_of(result.build, plan) and result.build.get(:base) == base
  }

  claim if fails fault and is_consistent {
    any tried: Build {
      is_tin_refit_of(tried, plan)
        and keeps(tried, fixed)
        and shows(tried, chores, Unsupported { base, fault })
    }
  }

  claim if is_ready { succeeds }

  bare = stand_on(base, copy plan, fixed)
  var with_spares = copy bare
  add_batteries(edit with_spares)
  var trimmed = copy with_spares
  had_spares = remove_spare_batteries(edit trimmed, fixed)

  prove if is_consistent {
    is_tin_refit_of(with_spares, plan) and is_tin_refit_of(trimmed, plan)
  }

  prove if is_ready { works(with_spares, chores) } by {
    topping_up_works(with_spares, bare, plan, chores)
  }

  Robot(trimmed, copy chores) catch fault {
    if not had_spares { fail fault }
    Robot(with_spares, copy chores) catch _ { fail fault }
  }
}

fn stand_on(base: Part, take plan: Build, fixed: Build) -> Build {
  spec is_consistent = agrees(old plan, fixed, base)
  claim keeps(result, fixed)
  claim if is_consistent { result.get(:base) == base }
  claim if is_consistent {
    every place: Place {
      place.kind == :base
        or (place.kind == :wheel and place != :wheel_1)
        or result.get(place) == plan.get(place)
        or (place.kind == :battery and not result.has(place) and place.number > base.bays())
    }
  }

  claim if is_consistent and is_assembled(plan) and plan.get(:base) == base {
    layout.is_same(result, plan)
  }

  prove if is_assembled(plan) {
    every place, _ in plan {
      place.kind != :battery or plan.get(:base) != base or place.number <= base.bays()
    }
  }

  plan[Place.base] = base
  plan.retain((place, _) => place.kind != :battery or place.number <= base.bays())
  fill_axles(edit plan)
  spec filled = plan
  for place, part in fixed {
    invariant every other: Place {
      plan.get(other)
        == if fixed.has(other) and not _rest.has(other) {
          fixed.get(other)
        } else {
          filled.get(other)
        }
    }

    plan[place] = part
  }

  prove if is_consistent and is_assembled(old plan) and (old plan).get(:base) == base {
    every place: Place { plan.get(place) == (old plan).get(place) }
  } by {
    robot.has_a_frame(old plan)
    prove every place: Place { filled.get(place) == (old plan).get(place) } by {
      if place.kind == :wheel and has_socket(old plan, place) {
        robot.is_in_its_socket(old plan, place)
      }
    }
  }

  plan
}

// A plan names only the first wheel, since the base decides how many there are.
fn fill_axles(edit build: Build) {
  claim every place: Place {
    build.get(place)
      == if place.kind == :wheel and has_socket(old build, place) and (old build).has(:wheel_1) {
        (old build).get(:wheel_1)
      } else {
        (old build).get(place)
      }
  }

  wheel = build.get(:wheel_1) else return
  for done, place in Place.all {
    invariant every other: Place {
      build.get(other)
        == if Int(other) < done and other.kind == :wheel and has_socket(old build, other) {
          some(wheel)
        } else {
          (old build).get(other)
        }
    }

    if place.kind == :wheel and has_socket(build, place) { build[place] = wheel }
  }
}

// Returns whether there were any.
fn remove_spare_batteries(edit build: Build, fixed: Build) -> Bool {
  proved require keeps(build, fixed)
  claim result or identical(build, old build)
  claim keeps(build, fixed)
  claim every place: Place {
    build.get(place) == (old build).get(place)
      or (place.kind == :battery and (old build).get(place) == :tin_cell and not build.has(place))
  }

  // It takes out none that's needed.
  claim if physics.has_power(old build) {
    physics.has_power(build)
  } else {
    identical(build, old build)
  }

  var had_spares = false
  for bay in reverse places_of(:battery) {
    spare_watts = physics.watts_supplied(build) - physics.watts_used(build)
    is_spare = build.get(bay) == :tin_cell and spare_watts >= Part.tin_cell.supply()
    if is_spare and not fixed.has(bay) {
      _ = build.swap_remove(bay)
      had_spares = true
    }
  }

  had_spares
}

fn add_batteries(edit build: Build) {
  // It stops only when there's enough power, or no bay is left.
  claim is_powered_or_full(build)

  // It takes nothing away, and adds nothing to a build that had enough.
  claim is_topped_up(build, old build)
  claim if physics.has_power(old build) { identical(build, old build) }

  while not physics.is_powered(build) {
    invariant is_topped_up(build, old build)

    bay = Place.all.first_where(place => is_free_bay(build, place)) else return
    spec before = build
    build[bay] = :tin_cell
    proof physics.one_more_part(before, build, bay, Part.tin_cell)
    proof one_more_battery(old build, before, build, bay)
  }
}

// The workshop may fill a bay that's free, or that has a Tin battery which isn't fixed.
fn is_open_bay(build: Build, fixed: Build, bay: Place) -> Bool {
  bay.kind == :battery
    and not fixed.has(bay)
    and (is_free_bay(build, bay) or build.get(bay) == :tin_cell)
}

fn is_free_bay(build: Build, place: Place) -> Bool {
  place.kind == :battery and has_socket(build, place) and not build.has(place)
}

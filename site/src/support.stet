// Adds batteries and enlarges the base until a planned robot can support itself.
import ./chores { Chore }
import ./layout { Build, keeps }
import ./parts { Part }
import ./physics
import ./places { Place, places_of }
import ./robot { Fault, Robot, has_fault, has_socket, is_assembled, works }

part batteries, mounting, proofs/support

// The batteries that the workshop may add.
pub type Batteries = tin_only | jars_too

// Why a plan couldn't stand on `base`, which is the largest one that it was allowed.
pub data Unsupported { base: Part, fault: Fault }

// One plan on one base. Its methods give it batteries, and each of these builds on the next:
// `with_jars_and_tin` tries each choice of jars, and leaves the other bays to `with_tin`. That
// tries `with_tin_for_power`, and then `with_tin_for_balance` if the robot would tip.
type Trial { plan: read Build, chores: read Set<Chore>, fixed: read Build, base: Part }

// Stands `plan` on the first of `bases` that will do. The parts that are `fixed` stay as they are.
// It adds jars only on the last base, and only if Tin batteries can't power it.
pub fn support(
  plan: Build,
  chores: Set<Chore>,
  fixed: Build,
  bases: [Part],
  batteries: Batteries,
) -> Robot {
  require not bases.is_empty()
  spec is_consistent = every base in bases { agrees(plan, fixed, base) }
  spec is_ready = is_consistent
    and is_assembled(plan)
    and plan.get(:base) == bases[0]
    and needs_only_batteries(plan, chores)
  claim if succeeds { result.chores == chores and keeps(result.build, fixed) }
  claim if succeeds and is_consistent {
    is_refit_of(result.build, plan) and any base in bases { result.build.get(:base) == base }
  }

  claim if succeeds and is_consistent and not adds_no_jars(result.build, plan) {
    batteries == :jars_too
      and result.build.get(:base) == bases[bases.size - 1]
      and needs_jars(plan, bases[bases.size - 1])
  }

  // A refusal is about the last base, and is true.
  claim if fails trouble and is_consistent {
    trouble.base == bases[bases.size - 1] and any tried: Build {
      is_refit_of(tried, plan)
        and keeps(tried, fixed)
        and shows(tried, chores, trouble)
        and (batteries == :tin_only or has_tried_jars(tried, fixed, trouble.fault))
    }
  }

  // A plan that needs nothing but Tin batteries, or nothing at all, stays on its base.
  claim if is_ready {
    succeeds and result.build.get(:base) == bases[0] and adds_no_jars(result.build, plan)
  }

  // A bigger base is better than batteries that are there only for their weight.
  for base in bases[..bases.size - 1] {
    return Trial { plan, chores, fixed, base }.with_tin_for_power() catch _ { continue }
  }

  last = Trial { plan, chores, fixed, base: bases[bases.size - 1] }
  last.with_tin() catch fault {
    if batteries == :jars_too and fault is :underpowered(used, supplied) {
      return last.with_jars_and_tin(used - supplied) catch last_fault {
        fail Unsupported { base: last.base, fault: last_fault }
      }
    }

    fail Unsupported { base: last.base, fault }
  }
}

// Looks for the fewest Lightning jars that make the robot work, with Tin batteries beside them. It
// needs `shortfall` more watts than Tin batteries give. If jars can give those but it still doesn't
// work, the fault is the one that it has with the fewest.
fn Trial.with_jars_and_tin(self, shortfall: Int) -> Robot {
  claim if succeeds { @can_give(result, :jars_too) }
  claim if fails fault { @can_show(fault, :jars_too) }

  bare = mount(@base, copy @plan, @fixed)
  bays = open_bays(bare, @fixed)
  prove if @is_consistent() {
    every bay in bays { not @plan.has(bay) or @plan.get(bay) == :tin_cell }
  }

  fewest = shortfall.ceil_div(Part.lightning_jar.supply() - Part.tin_cell.supply())
  choices = subsets(bays).filter(chosen => chosen.size >= fewest).sorted_by(chosen => chosen.size)
  var first_fault: Fault? = none
  for chosen in choices {
    invariant if first_fault is some(fault) { @can_show(fault, :jars_too) }

    jarred = with_jars(copy @plan, chosen)
    prove if @is_consistent() {
      agrees(jarred, @fixed, @base) and only_gains_jars(jarred, @plan)
    }

    return Trial { ..self, plan: jarred }.with_tin() catch fault {
      if first_fault is none and fault is not :underpowered(_, _) { first_fault = fault }

      // Another jar outweighs the Tin batteries that it makes spare, so it can't lighten the load.
      if fault is :overloaded(_, _) { break }
      continue
    }
  }

  if first_fault is some(fault) { fail fault }

  // No number of jars gives the power, so this fails with the most watts that there could be.
  strongest = with_jars(copy bare, bays)
  prove if @is_consistent() {
    is_refit_of(strongest, @plan) and keeps(strongest, @fixed) and strongest.get(:base) == @base
  }

  prove if @is_consistent() {
    every bay: Place { not is_open_bay(strongest, @fixed, bay) }
  }

  Robot(strongest, copy @chores)
}

// Does the best that Tin batteries can.
fn Trial.with_tin(self) -> Robot {
  @with_tin_for_power() catch fault {
    balanced = if fault == :unsteady { @with_tin_for_balance() } else { none }
    balanced else fail fault
  }
}

// Adds the Tin batteries that the robot needs, in its first free bays. The spare ones come out,
// unless it needs their weight to stay upright.
fn Trial.with_tin_for_power(self) -> Robot {
  claim if succeeds { @can_give(result, :tin_only) }
  claim if fails fault { @can_show(fault, :tin_only) }
  claim if @is_ready() { succeeds }

  bare = mount(@base, copy @plan, @fixed)
  var with_spares = copy bare
  add_batteries(edit with_spares)
  var trimmed = copy with_spares
  had_spares = remove_spare_batteries(edit trimmed, @fixed)

  prove if @is_consistent() {
    is_tin_refit_of(with_spares, @plan) and is_tin_refit_of(trimmed, @plan)
  }

  prove if @is_ready() { works(with_spares, @chores) } by {
    topping_up_works(with_spares, bare, @plan, @chores)
  }

  Robot(trimmed, copy @chores) catch fault {
    if not had_spares { fail fault }
    Robot(with_spares, copy @chores) catch _ { fail fault }
  }
}

// Looks for the fewest Tin batteries, in any of the open bays, that keep the robot upright.
fn Trial.with_tin_for_balance(self) -> Robot? {
  claim if result is some(found) { @can_give(found, :tin_only) }

  builds = tin_fillings(mount(@base, copy @plan, @fixed), @fixed)
  for build in take builds.sorted_by(build => build.size) {
    return Robot(build, copy @chores) catch _ { continue }
  }

  none
}

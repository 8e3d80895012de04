// A robot with some of its parts locked, and the ways that a customer can change it. Each gives a
// new Design, or fails with a Refusal and leaves the old one as it was.
import random
import ./chores { Chore }
import ./layout { Build, is_bare_swap, keeps, with_part }
import ./parts { Part, can_do, parts_of }
import ./physics
import ./places { Place }
import ./planner { Clash, Wish }
import ./robot { Fault, Robot, is_assembled }
import ./sparing
import ./support {
  Batteries, Unsupported, adds_no_jars, is_refilled, is_refit_of, needs_only_batteries, shows,
}

part swapping, moving, attempts, growing, proofs/design, proofs/moving

const all_bases = parts_of(:base)

pub type Design { pub readonly robot: Robot, pub readonly locks: Set<Place> }
  claim every place in @locks { @robot.build.has(place) and place == place.lead() }

pub type Refusal = locked(Part) | clash(Clash) | no_room | unsupported(Unsupported)

pub fn Design.new(take robot: Robot) -> Design { Design { robot, locks: Set() } }

// Each part that was locked is still there, and still locked.
pub spec fn respects_locks(after: Design, before: Design) -> Bool {
  after.locks == before.locks and every place in before.locks {
    after.robot.build.get(place) == before.robot.build.get(place)
  }
}

// Each Potato cell and Lightning jar is where it was, if the base still has its bay, and any new
// battery is a Tin one or a jar. The place that's `swapped` is left out.
spec fn respects_batteries(after: Build, before: Build, swapped: Place?) -> Bool {
  every bay: Place {
    bay.kind != :battery or swapped == bay or is_refilled(after, bay, before.get(bay))
  }
}

// If the build is short of power, no bay is free, and each Tin battery is locked or `swapped` in.
// So there's a jar wherever the workshop may put one.
spec fn is_out_of_bays(tried: Build, fault: Fault, design: Design, swapped: Place?) -> Bool {
  fault is not :underpowered(_, _) or every bay: Place {
    bay.kind != :battery
      or not robot.has_socket(tried, bay)
      or swapped == bay
      or design.locks.has(bay)
      or (tried.has(bay) and tried.get(bay) != :tin_cell)
  }
}

// It names the largest base that's allowed, and a fault that a robot with the locked parts and the
// customer's batteries has on it.
spec fn is_real_trouble(trouble: Unsupported, design: Design) -> Bool {
  (if design.locks.has(:base) {
    design.robot.build.get(:base) == trouble.base
  } else {
    trouble.base == :barge
  })
    and any tried: Build {
      (every place in design.locks { tried.get(place) == design.robot.build.get(place) })
        and respects_batteries(tried, design.robot.build, none)
        and is_out_of_bays(tried, trouble.fault, design, none)
        and any chores: Set<Chore> { shows(tried, chores, trouble) }
    }
}

pub fn Design.is_locked(self, place: Place) -> Bool { @locks.has(place.lead()) }

// Does nothing if the place is empty.
pub fn Design.set_lock(edit self, place: Place, is_locked: Bool) {
  claim identical(@robot, old @robot)
  claim if @robot.build.has(place) { @is_locked(place) == is_locked }
  claim every other: Place {
    other == place.lead() or @locks.has(other) == old @locks.has(other)
  }

  if not is_locked {
    @locks.swap_remove(place.lead())
  } else if @robot.build.has(place) {
    @locks.add(place.lead())
  }
}

pub fn Design.with_chore(self, chore: Chore, seed: Int) -> Design {
  claim if succeeds {
    respects_locks(result, self) and respects_batteries(result.robot.build, @robot.build, none)
  }

  claim if succeeds {
    every other: Chore {
      result.robot.chores.has(other) == (other == chore or @robot.chores.has(other))
    }
  }

  claim if fails refusal and refusal is :unsupported(trouble) { is_real_trouble(trouble, self) }

  // The customer isn't told that the robot can't support a chore, and then offered a part for it.
  claim if fails refusal and refusal is :unsupported(_) {
    every place, _ in @robot.build {
      every part: Part { not is_on_offer(self, chore, place, part) }
    }
  }

  var chores = copy @robot.chores
  chores.add(chore)
  wish = Wish { chores, fixed: @locked_parts(), liked: @robot.build, may_shrink: false }
  proof batteries_of_a_wish(self, none, wish.fixed, wish.liked)
  Grower { design: self, wish, seed }.grow_for_tick(chore)
}

// The part does the chore, and can be swapped into that place.
spec fn is_on_offer(design: Design, chore: Chore, place: Place, part: Part) -> Bool {
  place == place.lead()
    and part.kind() == place.kind
    and can_do(part, chore)
    and design.swapped(place, part) succeeds
}

// The parts that were there only for this chore come off, and the robot shrinks if it can. If it
// can't stand without them, they stay.
pub fn Design.without_chore(self, chore: Chore, seed: Int) -> Design {
  claim never fails
  claim respects_locks(result, self)
  claim respects_batteries(result.robot.build, @robot.build, none)
    and adds_no_jars(result.robot.build, @robot.build)
  claim every other: Chore {
    result.robot.chores.has(other) == (other != chore and @robot.chores.has(other))
  }

  excused = @robot.excused_from(chore)
  prove every bay, part in excused.build { bay.kind != :battery or not can_do(part, chore) }

  var liked = copy excused.build
  liked.retain(
    (_, part) => not can_do(part, chore) or part.chores().any(job => excused.chores.has(job))
  )
  wish = Wish { chores: excused.chores, fixed: @locked_parts(), liked, may_shrink: true }
  proof batteries_of_a_wish(self, none, wish.fixed, wish.liked)
  Grower { design: self, wish, seed }.grow_for_untick() catch _ {
    Design { robot: excused, locks: @locks }
  }
}

// Starts afresh from the chores and the locked parts. If it finds no other robot, this one stays.
pub fn Design.regrown(self, seed: Int) -> Design {
  claim never fails
  claim respects_locks(result, self) and result.robot.chores == @robot.chores

  wish = Wish { chores: @robot.chores, fixed: @locked_parts(), liked: Map(), may_shrink: true }
  Grower { design: self, wish, seed }.grow_anew() else self
}

fn Design.locked_parts(self) -> Build {
  claim every place: Place {
    result.get(place) == if @locks.has(place) { @robot.build.get(place) } else { none }
  }

  var fixed = copy @robot.build
  fixed.retain((place, _) => @locks.has(place))
  fixed
}

// The `bare` build needs no plan, but only its batteries and a base that's no smaller.
fn Design.refitted(self, bare: Build, fixed: Build) -> Design {
  proved require keeps(bare, fixed)
  proved require every place in @locks { fixed.get(place) == @robot.build.get(place) }

  bases = bases_to_try(fixed, bare.get(:base))
  prove every base in bases { support.agrees(bare, fixed, base) }
  sturdy = support.support(bare, @robot.chores, fixed, bases, :jars_too) catch trouble {
    fail Refusal.unsupported(trouble)
  }

  Design { robot: sturdy, locks: @locks }
}

// The fixed base, or else each from the `smallest` up.
fn bases_to_try(fixed: Build, smallest: Part?) -> List<Part> {
  claim if fixed.get(:base) is some(base) { result == [base] }
  claim if not fixed.has(:base) and not result.is_empty() { result[result.size - 1] == :barge }
  claim if not fixed.has(:base) and smallest is some(was) and was.kind() == :base {
    result.first() == was and every base in result { base.axles() >= was.axles() }
  }

  if fixed.get(:base) is some(base) { return [base] }
  narrowest = smallest?.width else 0
  all_bases.filter(base => base.width >= narrowest)
}

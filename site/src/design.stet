// A robot with some of its parts locked, and the ways that a customer can change it. Each gives a
// new Design, or fails with a Refusal and leaves the old one as it was.
import random
import ./chores { Chore }
import ./layout { Build, keeps }
import ./parts { Part, can_do, parts_of }
import ./physics
import ./places { Place }
import ./planner { Clash, Wish }
import ./robot { Fault, Robot, is_assembled }
import ./sparing
import ./support {
  Unsupported, adds_no_jars, is_refilled, is_refit_of, needs_only_batteries, shows,
}

part swapping, moving, proofs/design, proofs/moving

// A plan may be too heavy or too hungry where another isn't, so this many are tried.
const plans_to_try = 24

// With few parts unlocked, the dice often pick the same ones. They're thrown again this many times.
const rerolls = 24

const all_bases = parts_of(:base)

pub type Design { pub readonly robot: Robot, pub readonly locks: Set<Place> }
  claim every place in @locks { @robot.build.has(place) and place == place.lead() }

pub type Refusal = locked(Part) | clash(Clash) | no_room | unsupported(Unsupported)

pub fn Design.new(take robot: Robot) -> Design { Design { robot, locks: Set() } }

// Each part that was locked is still there, and still locked.
pub spec fn respects_locks(after: Design, before: Design) -> Bool {
  after.locks == before.locks and every place in before.locks {
    after.robot.build.get(place) == before.robot.build.get(place)
  }
}

// Each Potato cell and Lightning jar is where it was, if the base still has its bay, and any new
// battery is a Tin one or a jar. The place that's `swapped` is left out.
spec fn respects_batteries(after: Build, before: Build, swapped: Place?) -> Bool {
  every bay: Place {
    bay.kind != :battery or swapped == bay or is_refilled(after, bay, before.get(bay))
  }
}

// If the build is short of power, no bay is free, and each Tin battery is locked or `swapped` in.
// So there's a jar wherever the workshop may put one.
spec fn is_out_of_bays(tried: Build, fault: Fault, design: Design, swapped: Place?) -> Bool {
  fault is not :underpowered(_, _) or every bay: Place {
    bay.kind != :battery
      or not robot.has_socket(tried, bay)
      or swapped == bay
      or design.locks.has(bay)
      or (tried.has(bay) and tried.get(bay) != :tin_cell)
  }
}

// It names the largest base that's allowed, and a fault that a robot with the locked parts and the
// customer's batteries has on it.
spec fn is_real_trouble(trouble: Unsupported, design: Design) -> Bool {
  (if design.locks.has(:base) {
    design.robot.build.get(:base) == trouble.base
  } else {
    trouble.base == :barge
  })
    and any tried: Build {
      (every place in design.locks { tried.get(place) == design.robot.build.get(place) })
        and respects_batteries(tried, design.robot.build, none)
        and is_out_of_bays(tried, trouble.fault, design, none)
        and any chores: Set<Chore> { shows(tried, chores, trouble) }
    }
}

pub fn Design.is_locked(self, place: Place) -> Bool { @locks.has(place.lead()) }

// Does nothing if the place is empty.
pub fn Design.set_lock(edit self, place: Place, is_locked: Bool) {
  claim identical(@robot, old @robot)
  claim if @robot.build.has(place) { @is_locked(place) == is_locked }
  claim every other: Place {
    other == place.lead() or @locks.has(other) == old @locks.has(other)
  }

  if not is_locked {
    @locks.swap_remove(place.lead())
  } else if @robot.build.has(place) {
    @locks.add(place.lead())
  }
}

pub fn Design.with_chore(self, chore: Chore, seed: Int) -> Design {
  claim if succeeds {
    respects_locks(result, self) and respects_batteries(result.robot.build, @robot.build, none)
  }

  claim if succeeds {
    every other: Chore {
      result.robot.chores.has(other) == (other == chore or @robot.chores.has(other))
    }
  }

  claim if fails refusal and refusal is :unsupported(trouble) { is_real_trouble(trouble, self) }

  // The customer isn't told that the robot can't support a chore, and then offered a part for it.
  claim if fails refusal and refusal is :unsupported(_) {
    every place, _ in @robot.build {
      every part: Part { not is_on_offer(self, chore, place, part) }
    }
  }

  var chores = copy @robot.chores
  chores.add(chore)
  wish = Wish { chores, fixed: @locked_parts(), liked: @robot.build, may_shrink: false }
  proof batteries_of_a_wish(self, none, wish.fixed, wish.liked)
  with_jars = Wish { ..wish, may_add_jars: true }
  planned = @grown(wish, seed) catch refusal {
    if refusal is not :unsupported(_) { fail refusal }

    // The planner moves as little as it can, and a robot that moves more may stand up.
    match @swaps_for(chore).min_by(other => (@jars_added_in(other), @places_changed_in(other))) {
      some(nearest) => Design { robot: nearest.robot.entrusted_with(chore), locks: nearest.locks }
      none => @grown(with_jars, seed)
    }
  }

  @gentler_than(planned, with_jars) else planned
}

// Looks for a robot that leaves more tools alone than the `planned` one. It gets no more jars than
// that, and no bigger a base than that or this one has.
fn Design.gentler_than(self, planned: Design, wish: Wish) -> Design? {
  proved require every place in @locks { wish.fixed.get(place) == @robot.build.get(place) }
  claim if result is some(gentler) {
    respects_locks(gentler, self)
      and keeps(gentler.robot.build, wish.fixed)
      and gentler.robot.chores == wish.chores
      and has_batteries_for(gentler.robot.build, wish)
  }

  widest = max(planned.robot.build[:base].width, @robot.build[:base].width)
  bases = bases_to_try(wish).filter(base => base.width <= widest)
  jars = @jars_added_in(planned)
  may_add_jars = wish.may_add_jars and jars > 0
  for plan in sparing.gentler_plans(wish, @robot.build, planned.robot.build) {
    sturdy = support.support(
      plan,
      wish.chores,
      wish.fixed,
      bases,
      may_add_jars: may_add_jars,
    ) catch _ {
      continue
    }

    gentler = Design { robot: sturdy, locks: @locks }
    if @jars_added_in(gentler) <= jars { return gentler }
  }

  none
}

// What would come of each swap that brings in a part for this chore.
fn Design.swaps_for(self, chore: Chore) -> List<Design> {
  claim every after in result { is_equipped_for(after, self, chore) }
  claim if result.is_empty() {
    every place, _ in @robot.build {
      every part: Part { not is_on_offer(self, chore, place, part) }
    }
  }

  var found = List<Design>()
  for place, _ in @robot.build {
    invariant if found.is_empty() {
      every tried, _ in @robot.build {
        _rest.has(tried) or every part: Part { not is_on_offer(self, chore, tried, part) }
      }
    }

    spec had_none = found.is_empty()
    for done, part in Part.all {
      invariant every after in found { is_equipped_for(after, self, chore) }
      invariant if found.is_empty() {
        had_none and every tried: Part {
          Int(tried) >= done or not is_on_offer(self, chore, place, tried)
        }
      }

      if place == place.lead() and part.kind() == place.kind and can_do(part, chore) {
        found.push(@swapped(place, part) catch _ { continue })
      }
    }
  }

  found
}

fn Design.jars_added_in(self, other: Design) -> Int {
  other.robot.build.count((bay, part) => part == :lightning_jar and @robot.build.get(bay) != part)
}

fn Design.places_changed_in(self, other: Design) -> Int {
  Place.all.count(place => other.robot.build.get(place) != @robot.build.get(place))
}

// The part does the chore, and can be swapped into that place.
spec fn is_on_offer(design: Design, chore: Chore, place: Place, part: Part) -> Bool {
  place == place.lead()
    and part.kind() == place.kind
    and can_do(part, chore)
    and design.swapped(place, part) succeeds
}

// The parts that were there only for this chore come off, and the robot shrinks if it can.
pub fn Design.without_chore(self, chore: Chore, seed: Int) -> Design {
  claim never fails
  claim respects_locks(result, self)
  claim respects_batteries(result.robot.build, @robot.build, none)
    and adds_no_jars(result.robot.build, @robot.build)
  claim every other: Chore {
    result.robot.chores.has(other) == (other != chore and @robot.chores.has(other))
  }

  excused = @robot.excused_from(chore)
  prove every bay, part in excused.build { bay.kind != :battery or not can_do(part, chore) } by {
    robot.is_in_its_socket(excused.build, bay)
  }

  var liked = copy excused.build
  liked.retain(
    (_, part) => not can_do(part, chore) or part.chores().any(job => excused.chores.has(job))
  )
  wish = Wish { chores: excused.chores, fixed: @locked_parts(), liked, may_shrink: true }
  proof batteries_of_a_wish(self, none, wish.fixed, wish.liked)

  // A new arm that matches the others may bring a heavier tool, where the lightest wouldn't.
  planned = @grown(wish, seed) catch _ {
    @grown_lean(wish, []) else return Design { robot: excused, locks: @locks }
  }

  @gentler_than(planned, wish) else planned
}

// Starts afresh from the chores and the locked parts. If it finds no other robot, this one stays.
pub fn Design.regrown(self, seed: Int) -> Design {
  claim never fails
  claim respects_locks(result, self) and result.robot.chores == @robot.chores

  wish = Wish { chores: @robot.chores, fixed: @locked_parts(), liked: Map(), may_shrink: true }
  if @grown_anew(wish, seed) is some(next) { return next }
  @grown_anew(Wish { ..wish, may_add_jars: true }, seed) else self
}

// Throws the dice until they give some other robot.
fn Design.grown_anew(self, wish: Wish, seed: Int) -> Design? {
  proved require every place in @locks { wish.fixed.get(place) == @robot.build.get(place) }
  claim if result is some(next) {
    respects_locks(next, self) and next.robot.chores == wish.chores
  }

  var rng = random.new(seed)
  for throw in 0..=rerolls {
    next = @grown(wish, if throw == 0 { seed } else { rng.below(1_000_000) }) catch _ { continue }
    if next != self { return next }
  }

  none
}

fn Design.locked_parts(self) -> Build {
  claim every place: Place {
    result.get(place) == if @locks.has(place) { @robot.build.get(place) } else { none }
  }

  var fixed = copy @robot.build
  fixed.retain((place, _) => @locks.has(place))
  fixed
}

fn Design.grown(self, wish: Wish, seed: Int, plans: Int = plans_to_try) -> Design {
  proved require every place in @locks { wish.fixed.get(place) == @robot.build.get(place) }
  claim if succeeds {
    respects_locks(result, self) and keeps(result.robot.build, wish.fixed)
  }

  claim if succeeds {
    result.robot.chores == wish.chores and has_batteries_for(result.robot.build, wish)
  }

  claim if fails refusal { is_true_of(refusal, wish) }

  Design { robot: grow(wish, seed, plans), locks: @locks }
}

// If no plan can support itself, the refusal gives the first one's trouble.
fn grow(wish: Wish, seed: Int, plans: Int) -> Robot {
  claim if succeeds {
    keeps(result.build, wish.fixed)
      and result.chores == wish.chores
      and has_batteries_for(result.build, wish)
  }

  claim if fails refusal { is_true_of(refusal, wish) }

  var rng = random.new(seed), stock = Part.all.map(part => part)
  var refusal: Refusal? = none
  for _ in 0..plans {
    rng.shuffle(edit stock)
    plan = planner.plan(wish, stock) else break
    return support.support(
      plan,
      wish.chores,
      wish.fixed,
      bases_to_try(wish),
      may_add_jars: wish.may_add_jars,
    ) catch trouble {
      if refusal is none { refusal = Refusal.unsupported(trouble) }
      continue
    }
  }

  fail refusal else Refusal.no_room
}

fn bases_to_try(wish: Wish) -> List<Part> {
  claim if wish.fixed.get(:base) is some(base) { result == [base] }
  claim if not wish.fixed.has(:base) and not result.is_empty() { result[result.size - 1] == :barge }
  claim if not wish.fixed.has(:base)
      and not wish.may_shrink
      and wish.liked.get(:base) is some(was)
      and was.kind() == :base {
    result.first() == was and every base in result { base.axles() >= was.axles() }
  }

  if wish.fixed.get(:base) is some(base) { return [base] }
  narrowest = if wish.may_shrink { 0 } else { wish.liked.get(:base)?.width else 0 }
  all_bases.filter(base => base.width >= narrowest)
}

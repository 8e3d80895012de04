part of design

// The same swap always gives the same robot, so the page can say beforehand what it will do.
pub fn Design.swapped(self, place: Place, part: Part) -> Design {
  spec is_free = is_straight(@robot, place, part) and not @is_locked(place)
  spec bare = with_part(@robot.build, place, part)
  claim if succeeds { result.robot.build.get(place.lead()) == part }
  claim if succeeds {
    respects_locks(result, self) and result.robot.chores == @robot.chores
  }

  claim if succeeds { leaves_the_rest(result.robot.build, @robot, place, part) }
  claim if succeeds { respects_batteries(result.robot.build, @robot.build, place) }
  claim if fails refusal { is_true_reason(refusal, self, place, part) }
  claim if @is_locked(place) { fails :locked(_) }

  // A straight swap changes nothing else but the batteries, the base and the number of wheels.
  claim if is_free and succeeds { is_refit_of(result.robot.build, bare) }

  // It gets a jar only on the largest base, and only if Tin batteries can't power it there.
  claim if is_free and succeeds { has_only_needed_jars(result.robot.build, bare, self) }

  // If it exceeds the power supply, it adds a battery or is refused.
  claim if is_free and succeeds and not physics.has_power(bare) {
    has_new_battery(result.robot.build, bare)
  }

  // It's refused only for a fault that the swapped robot has.
  claim if is_free and fails refusal { is_fault_of(refusal, bare, @robot.chores) }

  // It's accepted, on the same base, if the robot works as it is or with the Tin batteries that it
  // needs. It then gets no jar.
  claim if is_free and needs_only_batteries(bare, @robot.chores) {
    succeeds
      and result.robot.build.get(:base) == @robot.build.get(:base)
      and adds_no_jars(result.robot.build, bare)
  }

  if @locked_parts().get(place.lead()) is some(held) { fail Refusal.locked(held) }
  if is_straight(@robot, place, part) {
    @swapped_straight(place, part, with_part(@robot.build, place, part))
  } else {
    @swapped_by_plan(place, part)
  }
}

// Unless a chore has to go to another part, every part that still fits is where it was.
spec fn leaves_the_rest(after: Build, before: Robot, place: Place, part: Part) -> Bool {
  not keeps_its_workers(before, place, part) or every other, was in before.build {
    not stays(before.build, place, part, other) or after.get(other) == was
  }
}

// Nothing is claimed of `no_room`, which is the planner's word.
spec fn is_true_reason(refusal: Refusal, design: Design, place: Place, part: Part) -> Bool {
  match refusal {
    :locked(held) => design.is_locked(place) and design.robot.build.get(place.lead()) == held
    :clash(clash) => demanded(design, place, part, clash.place) == clash.guest
      and any under: Place {
        demanded(design, place, part, under) == clash.host and planner.rules_out(clash, under)
      }
    :no_room => true
    :unsupported(trouble) => trouble.base == (demanded(design, place, part, :base) else Part.barge)
      and any tried: Build {
        is_attempt(tried, design, place, part)
          and is_out_of_bays(tried, trouble.fault, design, place)
          and shows(tried, design.robot.chores, trouble)
      }
  }
}

// The build has the new part, the locked ones, the customer's batteries, and the other parts that
// the swap leaves alone.
spec fn is_attempt(tried: Build, design: Design, swapped: Place, part: Part) -> Bool {
  leaves_the_rest(tried, design.robot, swapped, part)
    and respects_batteries(tried, design.robot.build, swapped)
    and every place: Place {
      if demanded(design, swapped, part, place) is some(wanted) { tried.get(place) == wanted }
    }
}

// The part that has to be in `place` after a swap, because it's the new one or it's locked.
spec fn demanded(design: Design, swapped: Place, part: Part, place: Place) -> Part? {
  if place == swapped.lead() { return part }
  if design.locks.has(place) { design.robot.build.get(place) } else { none }
}

spec fn has_new_battery(after: Build, bare: Build) -> Bool {
  not adds_no_jars(after, bare)
    or any bay: Place { not bare.has(bay) and after.get(bay) == :tin_cell }
}

spec fn has_only_needed_jars(after: Build, bare: Build, design: Design) -> Bool {
  largest = if design.locks.has(:base) { layout.part_in(bare, :base) } else { Part.barge }
  adds_no_jars(after, bare) or (after.get(:base) == largest and support.needs_jars(bare, largest))
}

spec fn is_fault_of(refusal: Refusal, bare: Build, chores: Set<Chore>) -> Bool {
  refusal is :unsupported(trouble)
    and any tried: Build { is_refit_of(tried, bare) and shows(tried, chores, trouble) }
}

// There's nothing to plan after a straight swap, so the `bare` robot only needs its batteries and
// its base.
fn Design.swapped_straight(self, place: Place, part: Part, bare: Build) -> Design {
  proved require is_straight(@robot, place, part) and not @is_locked(place)
  proved require is_bare_swap(bare, @robot.build, place, part)
  claim if succeeds {
    is_swap_of(result, self, place, part) and is_refit_of(result.robot.build, bare)
  }

  claim if succeeds { has_only_needed_jars(result.robot.build, bare, self) }
  claim if succeeds and not physics.has_power(bare) { has_new_battery(result.robot.build, bare) }
  claim if fails refusal {
    is_true_reason(refusal, self, place, part) and is_fault_of(refusal, bare, @robot.chores)
  }

  claim if needs_only_batteries(bare, @robot.chores) {
    succeeds
      and result.robot.build.get(:base) == @robot.build.get(:base)
      and adds_no_jars(result.robot.build, bare)
  }

  fixed = @demanded_parts(place, part)
  proof straight_swap_fits(@robot, place, part, bare)
  proof robot.is_in_its_socket(bare, :base)
  proof refit_is_the_swap(self, place, part, fixed, bare)
  swapped = @refitted(bare, fixed)
  proof if adds_no_jars(swapped.robot.build, bare) {
    power_comes_from_a_new_battery(swapped.robot.build, bare)
  }

  swapped
}

// Any other swap leaves a socket empty or a chore undone, so the planner has to fill the gap.
fn Design.swapped_by_plan(self, place: Place, part: Part) -> Design {
  proved require not @is_locked(place)
  claim if succeeds { is_swap_of(result, self, place, part) }
  claim if fails refusal { is_true_reason(refusal, self, place, part) }

  var fixed = @demanded_parts(place, part)
  if planner.find_clash(fixed) is some(clash) { fail Refusal.clash(clash) }
  if keeps_its_workers(@robot, place, part) {
    fix_what_stays(edit fixed, @robot.build, place, part)
  }

  liked = left_after_swap(@robot.build, place.lead(), part)
  proof batteries_of_a_wish(self, place, fixed, liked)
  prove every build: Build {
    if keeps(build, fixed) and refills(build, fixed, liked) {
      is_attempt(build, self, place, part) and build.get(place.lead()) == part
    }
  }

  wish = Wish { chores: @robot.chores, fixed, liked, may_shrink: false }
  Grower { design: self, wish }.grow_for_swap(place, part)
}

// Each part that could take over the chores which a swap leaves undone, in each place where it
// would put no other chore out.
fn stand_ins(before: Robot, swapped: Place, part: Part) -> List<(Place, Part)> {
  claim every worker in result { worker.0.kind != :battery }

  if keeps_its_workers(before, swapped, part) { return [] }

  var standing = Build(), found = List<(Place, Part)>()
  fix_what_stays(edit standing, before.build, swapped, part)
  standing[swapped.lead()] = part
  for place in Place.all.filter(place => before.build.has(place) and place == place.lead()) {
    if place.kind == :battery { continue }
    undone = before.chores.filter(
      chore => not standing.any((other, kept) => other != place and can_do(kept, chore))
    )

    for worker in parts_of(place.kind) {
      if undone.all(chore => can_do(worker, chore)) { found.push((place, worker)) }
    }
  }

  found
}

fn Design.demanded_parts(self, swapped: Place, part: Part) -> Build {
  claim every place: Place { result.get(place) == demanded(self, swapped, part, place) }

  var fixed = @locked_parts()
  fixed[swapped.lead()] = part
  fixed
}

fn fix_what_stays(edit fixed: Build, build: Build, swapped: Place, part: Part) {
  claim every place: Place {
    fixed.get(place)
      == if build.has(place) and stays(build, swapped, part, place) {
        build.get(place)
      } else {
        (old fixed).get(place)
      }
  }

  for place, was in build {
    if stays(build, swapped, part, place) { fixed[place] = was }
  }
}

// Whether the part in `other` still fits after the swap. The base and the batteries are left out,
// since they may have to change for power or weight, and the first wheel stands for them all.
fn stays(build: Build, swapped: Place, part: Part, other: Place) -> Bool {
  if other.kind is :base | :battery or other != other.lead() or other == swapped.lead() {
    return false
  }

  if other.kind is not :arm | :tool { return true }
  if swapped == :body { return other.number <= part.shoulders() }
  is_same_limb = swapped.kind is :arm | :tool and swapped.number == other.number
  not is_same_limb or build.get(other)?.wrist() == part.wrist()
}

// Each chore is done by the new part or by one that stays.
fn keeps_its_workers(robot: Robot, place: Place, part: Part) -> Bool {
  robot.chores.all(
    chore => can_do(part, chore)
      or robot.build.any(
        (other, was) => can_do(was, chore) and stays(robot.build, place, part, other)
      )
  )
}

// In a straight swap, the new part has the old one's plug and sockets, and no chore is left undone.
fn is_straight(robot: Robot, place: Place, part: Part) -> Bool {
  was = robot.build.get(place) else return false
  place != :base
    and part.kind() == was.kind()
    and part.wrist() == was.wrist()
    and part.shoulders() == was.shoulders()
    and keeps_its_workers(robot, place, part)
}

// The part that's swapped out goes, and so does a tool that doesn't fit its new arm.
fn left_after_swap(take build: Build, swapped: Place, part: Part) -> Build {
  build.retain((place, other) => {
    is_misfit = place.kind == :tool and place.host() == swapped and other.wrist() != part.wrist()
    place.lead() != swapped and not is_misfit
  })

  build
}

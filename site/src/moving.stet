part of design

// The hands that the tool in `place` could move to. There are none for another kind of part.
pub fn other_hands(build: Build, place: Place) -> List<Place> {
  claim every hand: Place {
    result.has(hand)
      == (place.kind == :tool and hand.kind == :tool and hand != place and build.has(hand))
  }

  Place.all.filter(
    hand => place.kind == :tool and hand.kind == :tool and hand != place and build.has(hand)
  )
}

// A tool fits only a wrist of its peg's shape, so if the pegs differ, each takes its arm along.
pub fn takes_arm_along(build: Build, from: Place, to: Place) -> Bool {
  build[from].plug() != build[to].plug()
}

// The tools in two hands trade places.
pub fn Design.with_tool_moved(self, from: Place, to: Place) -> Design {
  require @robot.build.has(from), other_hands(@robot.build, from).has(to)
  spec build = @robot.build
  claim if succeeds {
    result.robot.build.get(to) == build.get(from) and result.robot.build.get(from) == build.get(to)
  }

  claim if succeeds {
    has_the_same_tools(result.robot.build, build) and result.robot.chores == @robot.chores
  }

  claim if succeeds {
    respects_locks(result, self) and respects_batteries(result.robot.build, build, none)
  }

  // It's refused for a lock just when that's in the way.
  claim if @traded(from, to) fails lock { fails refusal and refusal == lock }

  // If the robot works after the trade, that's all that happens.
  claim if @traded(from, to) returns bare and robot.works(bare, @robot.chores) {
    succeeds and identical(result.robot.build, bare)
  }

  // If not, it's refused for a fault that it has on the largest base that's allowed, or else
  // nothing more changes but the batteries, the base and the number of wheels.
  claim if @traded(from, to) returns bare and fails refusal {
    is_fault_of(refusal, bare, @robot.chores)
      and refusal is :unsupported(trouble)
      and is_real_trouble(trouble, self)
  }

  claim if @traded(from, to) returns bare and succeeds { is_refit_of(result.robot.build, bare) }

  bare = @traded(from, to)
  moved = @steadied(bare)
  proof no_tool_is_lost(moved.robot.build, bare, build, from, to)
  moved
}

// The build with the two tools traded, and their arms if need be. It may not stand up.
fn Design.traded(self, from: Place, to: Place) -> Build {
  proved require are_two_hands(@robot.build, from, to)
  spec build = @robot.build
  claim if succeeds { is_trade_of(result, build, from, to) }
  claim succeeds == every place in @locks { source_of(build, from, to, place) == place }
  claim if fails refusal {
    refusal is :locked(part) and any place in @locks {
      source_of(build, from, to, place) != place and build.get(place) == part
    }
  }

  var bare = copy @robot.build
  @trade(edit bare, from, to)
  if takes_arm_along(@robot.build, from, to) { @trade(edit bare, arm_of(from), arm_of(to)) }
  bare
}

fn Design.trade(self, edit build: Build, one: Place, other: Place) {
  (first, second) = (build[one], build[other])
  if @is_locked(one) { fail Refusal.locked(first) }
  if @is_locked(other) { fail Refusal.locked(second) }
  build[one] = second
  build[other] = first
}

fn arm_of(hand: Place) -> Place { hand.host() else panic("every hand is on an arm") }

// A build that works is left alone, since a refit would take out its spare batteries.
fn Design.steadied(self, bare: Build) -> Design {
  proved require every place: Place {
    (place.kind is :arm | :tool and not @locks.has(place))
      or bare.get(place) == @robot.build.get(place)
  }

  claim if succeeds {
    is_refit_of(result.robot.build, bare) and result.robot.chores == @robot.chores
  }

  claim if succeeds {
    respects_locks(result, self) and respects_batteries(result.robot.build, @robot.build, none)
  }

  claim if robot.works(bare, @robot.chores) { succeeds and identical(result.robot.build, bare) }
  claim if fails refusal {
    is_fault_of(refusal, bare, @robot.chores)
      and refusal is :unsupported(trouble)
      and is_real_trouble(trouble, self)
  }

  sturdy = Robot(copy bare, copy @robot.chores) catch _ {
    fixed = @locked_parts()
    proof batteries_of_a_wish(self, none, fixed, bare)
    return @refitted(bare, fixed)
  }

  Design { robot: sturdy, locks: @locks }
}

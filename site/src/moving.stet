part of design

// The hands that the tool in `place` could move to. There are none for another kind of part.
pub fn other_hands(build: Build, place: Place) -> List<Place> {
  Place.all.filter(
    hand => place.kind == :tool and hand.kind == :tool and hand != place and build.has(hand)
  )
}

// A tool fits only a wrist of its peg's shape, so if the pegs differ, each takes its arm along.
pub fn takes_arm_along(build: Build, from: Place, to: Place) -> Bool {
  build[from].plug() != build[to].plug()
}

// The tools in two hands trade places.
pub fn Design.with_tool_moved(self, from: Place, to: Place) -> Design {
  require @robot.build.has(from), other_hands(@robot.build, from).has(to)

  var bare = copy @robot.build
  @trade(edit bare, from, to)
  if takes_arm_along(@robot.build, from, to) { @trade(edit bare, arm_of(from), arm_of(to)) }

  // A robot that still works is left alone, since `support` would take out its spare batteries.
  sturdy = Robot(copy bare, copy @robot.chores) catch _ {
    fixed = @locked_parts()
    bases = bases_to_try(Wish { chores: @robot.chores, fixed, liked: bare, may_shrink: false })
    support.support(bare, @robot.chores, fixed, bases, may_add_jars: true) catch trouble {
      fail Refusal.unsupported(trouble)
    }
  }

  Design { robot: sturdy, locks: @locks }
}

fn Design.trade(self, edit build: Build, one: Place, other: Place) {
  (first, second) = (build[one], build[other])
  if @is_locked(one) { fail Refusal.locked(first) }
  if @is_locked(other) { fail Refusal.locked(second) }
  build[one] = second
  build[other] = first
}

fn arm_of(hand: Place) -> Place { hand.host() else panic("every hand is on an arm") }

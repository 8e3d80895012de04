part of design

// There are as many of each tool as there were.
pub spec fn has_the_same_tools(after: Build, before: Build) -> Bool {
  every tool: Part {
    tool.kind() != :tool or number_of(after, tool) == number_of(before, tool)
  }
}

spec fn number_of(build: Build, part: Part) -> Int {
  Place.all.count(place => build.get(place) == part)
}

spec fn are_two_hands(build: Build, from: Place, to: Place) -> Bool {
  from != to and from.kind == :tool and to.kind == :tool and build.has(from) and build.has(to)
}

// Where the part that's in `place` after a move has come from.
spec fn source_of(build: Build, from: Place, to: Place, place: Place) -> Place {
  if place == from { return to }
  if place == to { return from }
  if build.get(from)?.wrist() == build.get(to)?.wrist() { return place }
  if from.host() == place { return to.host() else place }
  if to.host() == place { from.host() else place } else { place }
}

spec fn is_trade_of(bare: Build, build: Build, from: Place, to: Place) -> Bool {
  every place: Place {
    bare.get(place) == build.get(source_of(build, from, to, place))
  }
}

proof fn no_tool_is_lost(after: Build, bare: Build, before: Build, from: Place, to: Place) {
  require is_assembled(before), is_assembled(after), are_two_hands(before, from, to)
  require is_trade_of(bare, before, from, to), is_refit_of(after, bare)
  claim has_the_same_tools(after, before)

  prove every tool: Part {
    tool.kind() != :tool or number_of(after, tool) == number_of(before, tool)
  } by {
    // Only hands hold tools, and only these two have changed.
    prove every place: Place {
      place == from or place == to or (after.get(place) == tool) == (before.get(place) == tool)
    } by {
      if before.has(place) { robot.is_in_its_socket(before, place) }
    }

    same_number(after, before, from, to, tool)
  }
}

proof fn same_number(after: Build, before: Build, from: Place, to: Place, part: Part) {
  require from != to, after.get(from) == before.get(to), after.get(to) == before.get(from)
  require every place: Place {
    place == from or place == to or (after.get(place) == part) == (before.get(place) == part)
  }

  claim number_of(after, part) == number_of(before, part)

  // The hands change one at a time.
  count_differs_at(
    Place.all,
    Int(from),
    place => before.get(place) == part,
    place => if place == from { after.get(place) == part } else { before.get(place) == part },
  )
  count_differs_at(
    Place.all,
    Int(to),
    place => if place == from { after.get(place) == part } else { before.get(place) == part },
    place => after.get(place) == part,
  )
}

// A move is never refused because a plug doesn't fit, or a chore is left undone.
pub proof fn a_trade_fits(before: Robot, bare: Build, from: Place, to: Place) {
  require are_two_hands(before.build, from, to), is_trade_of(bare, before.build, from, to)
  claim is_assembled(bare) and robot.does_all(bare, before.chores)

  spec build = before.build
  spec from_arm = from.host() else from
  spec to_arm = to.host() else to
  robot.is_in_its_socket(build, from)
  robot.is_in_its_socket(build, to)
  robot.is_in_its_socket(build, from_arm)
  robot.is_in_its_socket(build, to_arm)
  prove every place: Place {
    source_of(build, from, to, source_of(build, from, to, place)) == place
  }

  prove every place, part in build { bare.get(source_of(build, from, to, place)) == part }
  prove robot.does_all(bare, before.chores)
  prove every place: Place { bare.has(place) == build.has(place) }
  prove every place, part in bare {
    robot.is_fitting_limb(bare, place, part)
      or build.get(place) == part and place.kind is not :arm | :tool
  } by {
    robot.is_in_its_socket(build, place)
    if place.kind == :tool {
      prove place == from or place == to or (place.host() != from_arm and place.host() != to_arm)
      prove robot.is_fitting_limb(bare, place, part) by { cases place == from, place == to }
    } else if place.kind == :arm {
      prove part.kind() == :arm
    } else {
      prove source_of(build, from, to, place) == place
    }
  }

  robot.other_limbs_fit(build, bare)
}

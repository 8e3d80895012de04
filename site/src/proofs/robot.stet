part of robot

// The first rule again, without the helpers that the check uses.
pub proof fn every_plug_is_in_a_matching_socket(robot: Robot, place: Place, part: Part) {
  require robot.build.get(place) == part
  claim if part.plug() is some(plug) {
    place.host() is some(under)
      and robot.build.get(under) is some(host)
      and host.socket(place) == plug
  }
}

// The second rule again, without the helpers that the check uses.
pub proof fn only_a_bay_is_left_empty(robot: Robot, place: Place, under: Place, host: Part) {
  require place.host() == under
    and robot.build.get(under) == host
    and host.socket(place) is not none
  claim robot.build.has(place) or place.kind == :battery
}

// No rule names these parts, but a child who got a robot without them would be let down.
pub proof fn has_wheels_a_head_and_two_hands(robot: Robot) {
  claim robot.build.has(:wheel_1) and robot.build.has(:wheel_2)
  claim robot.build.has(:head) and robot.build.has(:hand_1) and robot.build.has(:hand_2)

  has_a_frame(robot.build)
}

pub proof fn has_a_frame(build: Build) {
  require is_assembled(build)
  claim build.has(:base)
    and build.has(:wheel_1)
    and build.has(:wheel_2)
    and build.has(:waist)
    and build.has(:body)
  claim build.has(:head) and build.has(:hand_1) and build.has(:hand_2)

  // The prover finds the other sockets on the way up from the base by itself.
  is_filled(build, :wheel_1)
  is_filled(build, :arm_1)
  is_filled(build, :arm_2)
}

pub proof fn is_filled(build: Build, place: Place) {
  require is_assembled(build)
  require place is :wheel_1 | :wheel_2 | :waist | :body | :head | :arm_1 | :arm_2 | :hand_1
      | :hand_2
    or (place.kind == :wheel and has_socket(build, place))
  require place.host() is some(under) and build.has(under)
  claim build.has(place)

  spec under = place.host() else Place.base
  spec host = build.get(under) else Part.saucer
  is_in_its_socket(build, under)
  prove host.socket(place) is not none
}

pub proof fn is_in_its_socket(build: Build, place: Place) {
  require is_assembled(build), build.has(place)
  claim build[place].kind() == place.kind and build.get(place.lead()) == build[place]
  claim if place.host() is some(under) {
    build.has(under) and fits(build[place], build[under], place)
  }
}

// The order in which a build's parts were put in makes no difference to whether it works.
pub proof fn same_parts_work_alike(one: Build, other: Build, chores: Set<Chore>) {
  require one == other, works(one, chores)
  claim works(other, chores)

  prove every place: Place { one.get(place) == other.get(place) }
  prove is_joined(other)
  prove every place: Place { is_gap(one, place) == is_gap(other, place) }
  prove does_all(other, chores)

  physics.same_parts_same_sums(one, other)
}

spec fn are_interchangeable(one: Part, other: Part) -> Bool {
  one.kind() == other.kind()
    and one.plug() == other.plug()
    and every place: Place { one.socket(place) == other.socket(place) }
}

pub proof fn alike_parts_fit_alike(one: Build, other: Build) {
  require is_assembled(one), every place: Place { one.has(place) == other.has(place) }
  require every place, part in other {
    other.get(place.lead()) == part and are_interchangeable(part, layout.part_in(one, place))
  }

  claim is_assembled(other)

  prove every place, part in other { is_seated(other, place, part) } by {
    is_in_its_socket(one, place)
  }

  prove every place: Place { not is_gap(other, place) } by { prove not is_gap(one, place) }
}

// It's an arm in an arm's place, or a tool that fits its wrist.
pub spec fn is_fitting_limb(build: Build, place: Place, part: Part) -> Bool {
  if place.kind == :arm { return part.kind() == :arm }
  place.kind == :tool and is_seated(build, place, part)
}

pub proof fn other_limbs_fit(one: Build, other: Build) {
  require is_assembled(one), every place: Place { one.has(place) == other.has(place) }
  require every place, part in other {
    is_fitting_limb(other, place, part)
      or (one.get(place) == part and place.kind is not :arm | :tool)
  }

  claim is_assembled(other)

  prove every place, part in other {
    is_seated(other, place, part) and other.get(place.lead()) == part
  } by {
    is_in_its_socket(one, place)
  }

  prove every place: Place { not is_gap(other, place) } by {
    prove not is_gap(one, place)
    if place.host() is some(under) and one.has(under) { is_in_its_socket(one, under) }
  }
}

pub proof fn same_guest_same_socket(one: Build, other: Build, under: Place, place: Place) {
  require is_assembled(one), is_assembled(other), one.has(under), other.has(under)
  require place.host() == under, place.kind != :battery, one.get(place) == other.get(place)
  claim one[under].socket(place) == other[under].socket(place)

  prove not is_gap(one, place) and not is_gap(other, place)

  if one.has(place) {
    is_in_its_socket(one, place)
    is_in_its_socket(other, place)
  }
}

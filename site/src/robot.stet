// A robot that works. Only this file can make one, so every robot on the page keeps these rules.
import ./chores { Chore }
import ./layout { Build }
import ./parts { Part, can_do, fits }
import ./physics
import ./places { Place }

pub type Robot { pub readonly build: Build, pub readonly chores: Set<Chore> }
  claim is_joined(@build)
  claim is_whole(@build)
  claim does_all(@build, @chores)
  claim supports_itself(@build)

// There's a base, every other part's plug is in a socket of its shape, and the wheels are alike.
spec fn is_joined(build: Build) -> Bool {
  build.has(:base) and every place, part in build {
    is_seated(build, place, part) and build.get(place.lead()) == part
  }
}

// No socket is empty but a spare battery bay.
spec fn is_whole(build: Build) -> Bool {
  every place: Place { not is_gap(build, place) }
}

pub spec fn is_assembled(build: Build) -> Bool { is_joined(build) and is_whole(build) }

spec fn does_all(build: Build, chores: Set<Chore>) -> Bool {
  every chore in chores {
    any _, part in build { can_do(part, chore) }
  }
}

spec fn supports_itself(build: Build) -> Bool {
  physics.watts_used(build) <= physics.watts_supplied(build)
    and physics.load(build) <= physics.capacity(build)
    and physics.stays_upright(build)
}

// Why a build isn't a robot.
pub type Fault =
  | loose(Place)
  | missing(Place)
  | odd_wheel
  | undone(Chore)
  | underpowered(used: Int, supplied: Int)
  | overloaded(load: Int, capacity: Int)
  | unsteady

pub fn Robot.new(take build: Build, take chores: Set<Chore>) -> Robot {
  claim succeeds
    == (is_joined(build) and is_whole(build) and does_all(build, chores) and supports_itself(build))
  claim if succeeds {
    identical(result.build, build) and identical(result.chores, chores)
  }

  check_plugs(build)
  check_sockets(build)
  check_chores(build, chores)
  check_support(build)
  Robot { build, chores }
}

// The same robot, with one chore fewer to do.
pub fn Robot.excused_from(self, chore: Chore) -> Robot {
  var chores = copy @chores
  chores.swap_remove(chore)
  Robot { build: @build, chores }
}

fn check_plugs(build: Build) {
  claim succeeds == is_joined(build)

  if not build.has(:base) { fail Fault.missing(:base) }
  for place, part in build {
    if not is_seated(build, place, part) { fail Fault.loose(place) }
    if build.get(place.lead()) != part { fail Fault.odd_wheel }
  }
}

fn check_sockets(build: Build) {
  claim succeeds == is_whole(build)

  if Place.all.first_where(place => is_gap(build, place)) is some(gap) { fail Fault.missing(gap) }
}

fn check_chores(build: Build, chores: Set<Chore>) {
  claim succeeds == does_all(build, chores)

  for chore in chores {
    if not is_done(build, chore) { fail Fault.undone(chore) }
  }
}

fn check_support(build: Build) {
  proved require is_assembled(build)
  claim succeeds == supports_itself(build)

  (used, supplied) = (physics.watts_used(build), physics.watts_supplied(build))
  if used > supplied { fail Fault.underpowered(used, supplied) }
  (load, capacity) = (physics.load(build), physics.capacity(build))
  if load > capacity { fail Fault.overloaded(load, capacity) }
  if not physics.is_steady(build) { fail Fault.unsteady }
}

// The part that has the socket for `place`.
pub fn host_of(build: Build, place: Place) -> Part? { try build.get(try place.host()) }

pub fn has_socket(build: Build, place: Place) -> Bool {
  host_of(build, place) is some(host) and host.socket(place) is not none
}

fn is_seated(build: Build, place: Place, part: Part) -> Bool {
  if place == :base { return part.kind() == :base }
  host_of(build, place) is some(host) and fits(part, host, place)
}

fn is_gap(build: Build, place: Place) -> Bool {
  place.kind != :battery and has_socket(build, place) and not build.has(place)
}

pub fn is_done(build: Build, chore: Chore) -> Bool { build.any((_, part) => can_do(part, chore)) }

// The first rule again, without the helpers that the check uses.
pub proof fn every_plug_is_in_a_matching_socket(robot: Robot, place: Place, part: Part) {
  require robot.build.get(place) == part
  claim if part.plug() is some(plug) {
    place.host() is some(under)
      and robot.build.get(under) is some(host)
      and host.socket(place) == plug
  }
}

// The second rule again, without the helpers that the check uses.
pub proof fn only_a_bay_is_left_empty(robot: Robot, place: Place, under: Place, host: Part) {
  require place.host() == under
    and robot.build.get(under) == host
    and host.socket(place) is not none
  claim robot.build.has(place) or place.kind == :battery
}

// No rule names these parts, but a child who got a robot without them would be let down.
pub proof fn has_wheels_a_head_and_two_hands(robot: Robot) {
  claim robot.build.has(:wheel_1) and robot.build.has(:wheel_2)
  claim robot.build.has(:head) and robot.build.has(:hand_1) and robot.build.has(:hand_2)

  has_a_frame(robot.build)
}

pub proof fn has_a_frame(build: Build) {
  require is_assembled(build)
  claim build.has(:base)
    and build.has(:wheel_1)
    and build.has(:wheel_2)
    and build.has(:waist)
    and build.has(:body)
  claim build.has(:head) and build.has(:hand_1) and build.has(:hand_2)

  // The prover finds the other sockets on the way up from the base by itself.
  is_filled(build, :wheel_1)
  is_filled(build, :waist)
  is_filled(build, :arm_1)
  is_filled(build, :arm_2)
}

pub proof fn is_filled(build: Build, place: Place) {
  require is_assembled(build)
  require place is :wheel_1 | :wheel_2 | :waist | :body | :head | :arm_1 | :arm_2 | :hand_1
      | :hand_2
    or (place.kind == :wheel and has_socket(build, place))
  require place.host() is some(under) and build.has(under)
  claim build.has(place)

  spec under = place.host() else Place.base
  spec host = build.get(under) else Part.saucer
  is_in_its_socket(build, under)
  prove host.socket(place) is not none
}

pub proof fn is_in_its_socket(build: Build, place: Place) {
  require is_assembled(build), build.has(place)
  claim build[place].kind() == place.kind and build.get(place.lead()) == build[place]
  claim if place.host() is some(under) {
    build.has(under) and fits(build[place], build[under], place)
  }
}

// A robot that works. Only this file can make one, so every robot on the page keeps these rules.
import ./chores { Chore }
import ./layout { Build }
import ./parts { Part, can_do, fits }
import ./physics
import ./places { Place }

part proofs/robot

pub type Robot { pub readonly build: Build, pub readonly chores: Set<Chore> }
  claim is_joined(@build)
  claim is_whole(@build)
  claim does_all(@build, @chores)
  claim supports_itself(@build)

// There's a base, every other part's plug is in a socket of its shape, and the wheels are alike.
spec fn is_joined(build: Build) -> Bool {
  build.has(:base) and every place, part in build {
    is_seated(build, place, part) and build.get(place.lead()) == part
  }
}

// No socket is empty but a spare battery bay.
spec fn is_whole(build: Build) -> Bool {
  every place: Place { not is_gap(build, place) }
}

pub spec fn is_assembled(build: Build) -> Bool { is_joined(build) and is_whole(build) }

pub spec fn does_all(build: Build, chores: Set<Chore>) -> Bool {
  every chore in chores {
    any _, part in build { can_do(part, chore) }
  }
}

spec fn supports_itself(build: Build) -> Bool {
  physics.has_power(build)
    and physics.burden(build) <= physics.capacity(build)
    and physics.stays_upright(build)
}

// The build keeps all four rules.
pub spec fn works(build: Build, chores: Set<Chore>) -> Bool {
  is_joined(build) and is_whole(build) and does_all(build, chores) and supports_itself(build)
}

// Why a build isn't a robot.
pub type Fault =
  | loose(Place)
  | missing(Place)
  | odd_wheel
  | undone(Chore)
  | underpowered(used: Int, supplied: Int)
  | overloaded(load: Int, capacity: Int)
  | unsteady

// The build really has that fault, with those figures. Its power, load and balance come into
// question only if it fits together and does its chores.
pub spec fn has_fault(build: Build, chores: Set<Chore>, fault: Fault) -> Bool {
  is_sound = is_assembled(build) and does_all(build, chores)
  match fault {
    :loose(_) | :missing(_) | :odd_wheel => not is_assembled(build)
    :undone(chore) => chores.has(chore) and not is_done(build, chore)
    :underpowered(used, supplied) => is_sound
      and used == physics.demand(build)
      and supplied == physics.supply(build)
      and used > supplied
    :overloaded(load, capacity) => is_sound
      and load == physics.burden(build)
      and capacity == physics.capacity(build)
      and load > capacity
    :unsteady => is_sound and not physics.stays_upright(build)
  }
}

pub fn Robot.new(take build: Build, take chores: Set<Chore>) -> Robot {
  claim succeeds == works(build, chores)
  claim if fails fault { has_fault(build, chores, fault) }
  claim if succeeds {
    identical(result.build, build) and identical(result.chores, chores)
  }

  check_plugs(build)
  check_sockets(build)
  check_chores(build, chores)
  check_support(build)
  Robot { build, chores }
}

// The same robot, with one chore fewer to do.
pub fn Robot.excused_from(self, chore: Chore) -> Robot {
  var chores = copy @chores
  chores.swap_remove(chore)
  Robot { build: @build, chores }
}

// The same robot, with a chore that it already has a part for.
pub fn Robot.entrusted_with(self, chore: Chore) -> Robot {
  proved require is_done(@build, chore)

  var chores = copy @chores
  chores.add(chore)
  Robot { build: @build, chores }
}

fn check_plugs(build: Build) {
  claim succeeds == is_joined(build)

  if not build.has(:base) { fail Fault.missing(:base) }
  for place, part in build {
    if not is_seated(build, place, part) { fail Fault.loose(place) }
    if build.get(place.lead()) != part { fail Fault.odd_wheel }
  }
}

fn check_sockets(build: Build) {
  claim succeeds == is_whole(build)

  if Place.all.first_where(place => is_gap(build, place)) is some(gap) { fail Fault.missing(gap) }
}

fn check_chores(build: Build, chores: Set<Chore>) {
  claim succeeds == does_all(build, chores)

  for chore in chores {
    if not is_done(build, chore) { fail Fault.undone(chore) }
  }
}

fn check_support(build: Build) {
  proved require is_assembled(build)
  claim succeeds == supports_itself(build)

  (used, supplied) = (physics.watts_used(build), physics.watts_supplied(build))
  if used > supplied { fail Fault.underpowered(used, supplied) }
  (load, capacity) = (physics.load(build), physics.capacity(build))
  if load > capacity { fail Fault.overloaded(load, capacity) }
  if not physics.is_steady(build) { fail Fault.unsteady }
}

// The part that has the socket for `place`.
pub fn host_of(build: Build, place: Place) -> Part? { try build.get(try place.host()) }

pub fn has_socket(build: Build, place: Place) -> Bool {
  host_of(build, place) is some(host) and host.socket(place) is not none
}

fn is_seated(build: Build, place: Place, part: Part) -> Bool {
  if place == :base { return part.kind() == :base }
  host_of(build, place) is some(host) and fits(part, host, place)
}

fn is_gap(build: Build, place: Place) -> Bool {
  place.kind != :battery and has_socket(build, place) and not build.has(place)
}

pub fn is_done(build: Build, chore: Chore) -> Bool { build.any((_, part) => can_do(part, chore)) }

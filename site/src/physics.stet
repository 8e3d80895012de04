// What a build weighs, the power that it needs, and whether it stays upright.
import ./layout { Build, Piece }
import ./parts { Part }
import ./places { Place }
import ./robot { is_assembled }

part proofs/physics

// A robot has to stay upright on a ramp that climbs one step for every this many along.
pub const ramp_run = 4

// These three are what the claims mean by the watts that are used, the watts that are given, and
// the load.
pub spec fn demand(build: Build) -> Int { build.entry_list().sum(entry => entry.value.watts) }

pub spec fn supply(build: Build) -> Int {
  build.entry_list().sum(entry => if entry.value.role is :battery(watts) { watts } else { 0 })
}

pub spec fn burden(build: Build) -> Int {
  build.entry_list()
    .sum(entry => if entry.value.role is :base(_, _, _) | :wheel { 0 } else { entry.value.grams })
}

pub spec fn has_power(build: Build) -> Bool { demand(build) <= supply(build) }

pub fn watts_used(build: Build) -> Int {
  claim result == demand(build)
  claim never panics

  build.values().sum(part => part.watts)
}

pub fn watts_supplied(build: Build) -> Int {
  claim result == supply(build)
  claim never panics

  build.values().sum(part => part.supply())
}

pub fn is_powered(build: Build) -> Bool { watts_used(build) <= watts_supplied(build) }

pub fn grams(build: Build) -> Int {
  claim never panics

  build.values().sum(part => part.grams)
}

// The grams that stand on the deck, which is everything but the base and its wheels.
pub fn load(build: Build) -> Int {
  claim result == burden(build)
  claim never panics

  build.values().sum(part => if part.kind() is :base | :wheel { 0 } else { part.grams })
}

pub fn capacity(build: Build) -> Int { build.get(:base)?.capacity() else 0 }

// The center of mass is `height` above the floor, and `margin` inside the nearer outermost wheel.
// Both are multiplied by the weight, which keeps them whole.
pub data Balance { height: Int, margin: Int }

// Each part's weight is taken to be in the middle of the room that it takes.
pub fn balance(build: Build) -> Balance {
  claim if is_assembled(build) {
    result.height == height_of(build)
      and result.margin == grams(build) * track_of(build) - lean_of(build).abs()
  }

  pieces = layout.lay_out(build)
  floor = layout.extent(pieces).bottom
  lean = pieces.sum(piece => piece.part.grams * piece.bounds().middle().x)
  track = build.get(Place.base).map(layout.half_track) else 0
  height = pieces.sum(piece => piece.part.grams * (floor - piece.bounds().middle().y))

  prove every piece in pieces {
    piece.bounds().middle().x == middle_x(build, piece.place, piece.part)
  }

  prove every piece in pieces {
    floor_of(build) - piece.bounds().middle().y == altitude(build, piece.place, piece.part)
  }

  prove if is_assembled(build) { floor == floor_of(build) and track == track_of(build) } by {
    stands_on_its_wheels(build)
    floor_is_lowest(build, pieces, floor)
  }

  proof layout.same_sum(build, pieces, (place, part) => part.grams * middle_x(build, place, part))
  proof layout.same_sum(build, pieces, (place, part) => part.grams * altitude(build, place, part))
  prove lean == pieces.sum(piece => piece.part.grams * middle_x(build, piece.place, piece.part))
  prove if floor == floor_of(build) {
    height == pieces.sum(piece => piece.part.grams * altitude(build, piece.place, piece.part))
  } by {
    // This makes the proof quicker.
    sum_same(
      pieces,
      piece => piece.part.grams * (floor - piece.bounds().middle().y),
      piece => piece.part.grams * altitude(build, piece.place, piece.part),
    )
  }

  Balance { height, margin: grams(build) * track - lean.abs() }
}

// On a ramp of 1 in 4, the build tips neither to the left nor to the right.
pub spec fn stays_upright(build: Build) -> Bool {
  righting(build, -1) >= 0 and righting(build, 1) >= 0
}

// How hard the parts press the build back onto its wheels, when its left (-1) or its right (1) is
// downhill.
spec fn righting(build: Build, side: Int) -> Int {
  build.entry_list().sum(entry => leverage(build, entry.key, entry.value, side))
}

// The build would tip about its outermost wheel on the downhill side. On the ramp, a weight hangs
// one step further downhill for each four that it's above the floor.
spec fn leverage(build: Build, place: Place, part: Part, side: Int) -> Int {
  inside_wheel = track_of(build) - side * middle_x(build, place, part)
  part.grams * (4 * inside_wheel - altitude(build, place, part))
}

// How far the first wheel is to the left of the middle. The last one is as far to the right.
spec fn track_of(build: Build) -> Int { -layout.plug_x(build, :wheel_1) }

spec fn floor_of(build: Build) -> Int {
  (build.get(:base)?.height else 0) + (build.get(:wheel_1)?.height else 0)
}

spec fn middle_x(build: Build, place: Place, part: Part) -> Int {
  opaque
  room = layout.room_of(build, place, part)
  (room.left + room.right) / 2
}

spec fn altitude(build: Build, place: Place, part: Part) -> Int {
  opaque
  room = layout.room_of(build, place, part)
  floor_of(build) - (room.top + room.bottom) / 2
}

pub fn is_steady(build: Build) -> Bool {
  claim if is_assembled(build) { result == stays_upright(build) }

  // The left is downhill.
  proof righting_in_parts(build, -1)

  // The right is downhill.
  proof righting_in_parts(build, 1)
  Balance { height, margin } = balance(build)
  margin * ramp_run >= height
}

// The steepest slope that the build could stand on without tipping.
pub fn tipping_degrees(build: Build) -> F64 {
  Balance { height, margin } = balance(build)
  F64(margin).atan2(F64(height)).to_degrees()
}

pub fn ramp_degrees() -> F64 { (1.0 / F64(ramp_run)).atan().to_degrees() }

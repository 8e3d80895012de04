// What a build weighs, the power that it needs, and whether it stays upright.
import ./layout { Build }
import ./places { Place }

// A robot has to stay upright on a ramp that climbs one step for every this many along.
pub const ramp_run = 4

pub fn watts_used(build: Build) -> Int { build.values().sum(part => part.watts) }

pub fn watts_supplied(build: Build) -> Int { build.values().sum(part => part.supply()) }

pub fn is_powered(build: Build) -> Bool { watts_used(build) <= watts_supplied(build) }

pub fn grams(build: Build) -> Int { build.values().sum(part => part.grams) }

// The grams that stand on the deck, which is everything but the base and its wheels.
pub fn load(build: Build) -> Int {
  build.values().sum(part => if part.kind() is :base | :wheel { 0 } else { part.grams })
}

pub fn capacity(build: Build) -> Int { build.get(:base)?.capacity() else 0 }

// The center of mass is `height` above the floor, and `margin` inside the nearer outermost wheel.
// Both are multiplied by the weight, which keeps them whole.
pub data Balance { height: Int, margin: Int }

// Each part's weight is taken to be in the middle of the room that it takes.
pub fn balance(build: Build) -> Balance {
  pieces = layout.lay_out(build)
  floor = layout.extent(pieces).bottom
  lean = pieces.sum(piece => piece.part.grams * piece.bounds().middle().x)
  track = build.get(Place.base).map(layout.half_track) else 0

  Balance {
    height: pieces.sum(piece => piece.part.grams * (floor - piece.bounds().middle().y)),
    margin: grams(build) * track - lean.abs(),
  }
}

pub fn is_steady(build: Build) -> Bool {
  Balance { height, margin } = balance(build)
  margin * ramp_run >= height
}

// The steepest slope that the build could stand on without tipping.
pub fn tipping_degrees(build: Build) -> F64 {
  Balance { height, margin } = balance(build)
  F64(margin).atan2(F64(height)).to_degrees()
}

pub fn ramp_degrees() -> F64 { (1.0 / F64(ramp_run)).atan().to_degrees() }

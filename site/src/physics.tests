import ./helpers { changed }
import ./random_robots { random_build }
import ./sample_robots { gardener }

test "the totals count every piece" {
  expect watts_used(gardener()) == 3 + 3 + 2 + 5 + 4 + 8 + 1 + 5 + 6 + 1
  expect watts_supplied(gardener()) == 40
  expect load(gardener()) == 1000 + 900 + 3000 + 500 + 1300 + 200 + 2400 + 1400 + 100
  expect grams(gardener()) == load(gardener()) + 4000 + 400 + 400
}

test "the center of mass is worked out from where the pieces are" {
  lean = 1000 * -60 + 500 * -106 + 1300 * 108 + 200 * -183 + 2400 * 208
  low = 4000 * 79 + 800 * 27 + 1000 * 128 + 900 * 136 + 3000 * 232
  high = 500 * 245 + 1300 * 265 + 200 * 248 + 2400 * 288 + 1400 * 347 + 100 * 426
  expect balance(gardener()) == Balance { height: low + high, margin: 15_600 * 52 - lean }
}

test "a heavy tool on one side tips a small base, but not a wider one" {
  expect not is_steady(gardener())
  expect is_steady(changed(gardener(), [
    (:hand_2, :magnet), (:arm_1, :girder_arm), (:hand_1, :magnet),
  ]))
  expect is_steady(changed(gardener(), [(:base, :tea_tray), (:wheel_3, :caster)]))
}

test "a tall robot tips even though it's even" {
  even = changed(gardener(), [(:hand_2, :glove), (:arm_2, :noodle_arm)])
  expect is_steady(even)
  expect not is_steady(changed(even, [(:waist, :mast)]))
}

// Tilts each piece about an outermost wheel, and sees which side of that wheel the weight is on.
fn tips_at(build: Build, degrees: F64) -> Bool {
  pieces = layout.lay_out(build)
  wheels = pieces.filter(piece => piece.place.kind == :wheel)
  tilt = degrees.to_radians()
  [(wheels[0], -1), (wheels[wheels.size - 1], 1)].any(((wheel, side)) => {
    var torque = 0.0
    for piece in pieces {
      middle = piece.bounds().middle()
      (beyond, above) = (side * (middle.x - wheel.at.x), wheel.bounds().bottom - middle.y)
      torque += F64(piece.part.grams) * (F64(beyond) * tilt.cos() + F64(above) * tilt.sin())
    }

    torque > 0.0
  })
}

test "a robot tips at just the angle that its gauge gives, and not on the ramp" (seed: u32) {
  build = random_build(seed)
  expect not tips_at(build, tipping_degrees(build) - 0.01)
  expect tips_at(build, tipping_degrees(build) + 0.01)
  expect not tips_at(build, ramp_degrees() - 0.000001)
}

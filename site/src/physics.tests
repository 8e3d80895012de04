import ./helpers { changed, gardener }

test "the totals count every piece" {
  expect watts_used(gardener()) == 3 + 3 + 2 + 5 + 4 + 8 + 1 + 5 + 6 + 1
  expect watts_supplied(gardener()) == 40
  expect load(gardener()) == 1000 + 900 + 3000 + 500 + 1300 + 200 + 2400 + 1400 + 100
  expect grams(gardener()) == load(gardener()) + 4000 + 400 + 400
}

test "the center of mass is worked out from where the pieces are" {
  lean = 1000 * -60 + 500 * -106 + 1300 * 108 + 200 * -183 + 2400 * 208
  low = 4000 * 79 + 800 * 27 + 1000 * 128 + 900 * 136 + 3000 * 232
  high = 500 * 245 + 1300 * 265 + 200 * 248 + 2400 * 288 + 1400 * 347 + 100 * 426
  expect balance(gardener()) == Balance { height: low + high, margin: 15_600 * 52 - lean }
}

test "a heavy tool on one side tips a small base, but not a wider one" {
  expect not is_steady(gardener())
  expect is_steady(changed(gardener(), [
    (:hand_2, :magnet), (:arm_1, :girder_arm), (:hand_1, :magnet),
  ]))
  expect is_steady(changed(gardener(), [(:base, :tea_tray), (:wheel_3, :caster)]))
}

test "a tall robot tips even though it's even" {
  even = changed(gardener(), [(:hand_2, :glove), (:arm_2, :noodle_arm)])
  expect is_steady(even)
  expect not is_steady(changed(even, [(:waist, :mast)]))
}

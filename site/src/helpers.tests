import ./layout { Build }
import ./parts { Part }
import ./places { Place }

// A small robot whose figures are worked out by hand in the tests. It carries a watering can.
pub fn gardener() -> Build {
  parts: List<(Place, Part)> = [
    (:base, :saucer), (:wheel_1, :caster), (:wheel_2, :caster), (:bay_1, :tin_cell),
    (:waist, :swivel), (:body, :can), (:arm_1, :noodle_arm), (:arm_2, :girder_arm),
    (:hand_1, :glove), (:hand_2, :watering_can), (:head, :box_head), (:hat, :antenna),
  ]

  Map.of(parts, pair => pair)
}

pub fn changed(take build: Build, changes: [(Place, Part)]) -> Build {
  for (place, part) in changes { build[place] = part }
  build
}

pub fn without(take build: Build, gone: Place) -> Build {
  build.retain((place, _) => place != gone)
  build
}

// The gardener on a base that's wide enough for it. It uses exactly the 40 watts that it has.
pub fn steady_gardener() -> Build {
  changed(gardener(), [(:base, :tea_tray), (:wheel_3, :caster), (:hat, :bow)])
}

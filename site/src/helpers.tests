import random
import ./art/paint { Paint }
import ./character { Character }
import ./chores { Chore }
import ./design { Design }
import ./layout { Build }
import ./link
import ./parts { Part, parts_of }
import ./physics
import ./places { Place }
import ./robot { Robot }
import ./showroom

// A small robot whose figures are worked out by hand in the tests. It carries a watering can.
pub fn gardener() -> Build {
  parts: List<(Place, Part)> = [
    (:base, :saucer), (:wheel_1, :caster), (:wheel_2, :caster), (:bay_1, :tin_cell),
    (:waist, :swivel), (:body, :can), (:arm_1, :noodle_arm), (:arm_2, :girder_arm),
    (:hand_1, :glove), (:hand_2, :watering_can), (:head, :box_head), (:hat, :antenna),
  ]

  Map.of(parts, pair => pair)
}

pub fn changed(take build: Build, changes: [(Place, Part)]) -> Build {
  for (place, part) in changes { build[place] = part }
  build
}

pub fn without(take build: Build, gone: Place) -> Build {
  build.retain((place, _) => place != gone)
  build
}

// The gardener on a base that's wide enough for it. It uses exactly the 40 watts that it has.
pub fn steady_gardener() -> Build {
  changed(gardener(), [(:base, :tea_tray), (:wheel_3, :caster), (:hat, :bow)])
}

// A robot with up to twelve chores and a dozen swaps, all picked by `seed`.
pub fn random_build(seed: Int) -> Build {
  var rng = random.new(seed), design = showroom.first_design()
  for chore in rng.sample(Chore.all, rng.below(13)) {
    design = design.with_chore(chore, seed) catch _ { continue }
  }

  for place in rng.sample(design.robot.build.keys(), 12) {
    part = rng.choice(parts_of(place.kind)) else panic("every kind has parts")
    if design.robot.build.has(place) {
      design = design.swapped(place, part) catch _ { continue }
    }
  }

  design.robot.build
}

// A robot whose limbs have been chosen by hand. It has a few locks, and often a Long-reach arm.
pub fn fiddled(seed: Int) -> Design {
  var rng = random.new(seed), design = showroom.first_design().without_chore(:plants, seed)
  for chore in rng.sample(Chore.all, rng.below(9)) { design = design.with_chore(chore, seed) }
  design = design.regrown(seed)
  design.set_lock(:base, rng.below(3) == 0)
  for place in rng.sample(design.robot.build.keys(), 14) {
    if place.kind == :base or not design.robot.build.has(place) { continue }
    design = design.swapped(place, rng.sample(parts_of(place.kind), 1)[0]) catch _ { continue }
  }

  if rng.below(3) == 0 { design = design.without_chore(:shelves, seed) }
  for place in rng.sample(design.robot.build.keys(), rng.below(4)) { design.set_lock(place, true) }
  design
}

pub fn works(build: Build, chores: Set<Chore>) -> Bool {
  _ = Robot(copy build, copy chores) catch _ { return false }
  true
}

pub fn tin_can_power(build: Build, bays: [Place]) -> Bool {
  physics.is_powered(changed(copy build, bays.map(bay => (bay, Part.tin_cell))))
}

// Every way to leave each of the bays empty or put a Tin battery in it, or else a Lightning jar if
// Tin batteries can't give the power.
pub fn allowed_fillings(build: Build, bays: [Place]) -> List<Build> {
  var batteries: List<Part> = [:tin_cell], bare = copy build
  if not tin_can_power(build, bays) { batteries.push(:lightning_jar) }
  bare.retain((place, _) => not bays.has(place))

  var builds: List<Build> = [bare]
  for bay in bays {
    choices = batteries.map(battery => (bay, battery))
    builds += builds.flat_map(emptier => choices.map(choice => changed(copy emptier, [choice])))
  }

  builds
}

pub fn linked(text: Str) -> Design { (link.read(text) else panic("that isn't a robot")).design }

// It uses 67 of its 80 watts, from two Tin batteries. Only its base is locked.
pub const cook = "mint.pancakes.dishes.stairs.base-saucer-locked.wheel_1-track.wheel_2-track.bay_1-tin_cell.bay_2-tin_cell.waist-swivel.body-egg.arm_1-twig_arm.arm_2-twig_arm.hand_1-whisk.hand_2-dish_brush.head-dome_head.hat-bow"

// It uses 93 of its 110 watts, from a Lightning jar and a Tin battery. Only its base is locked.
pub const musical_cook = "mint.pancakes.dishes.dusting.stairs.music.base-saucer-locked.wheel_1-track.wheel_2-track.bay_1-lightning_jar.bay_2-tin_cell.waist-swivel.body-egg.arm_1-twig_arm.arm_2-twig_arm.hand_1-whisk.hand_2-dish_brush.head-radio.hat-propeller"

// It has four hands, and gloves in two of them.
pub const mittens = "tomato.pancakes.dishes.base-wagon.wheel_1-caster.wheel_2-caster.wheel_3-caster.wheel_4-caster.bay_1-tin_cell.bay_2-tin_cell.waist-swivel.body-barrel.arm_1-twig_arm.arm_2-twig_arm.arm_3-twig_arm.arm_4-twig_arm.hand_1-whisk.hand_2-glove.hand_3-glove.hand_4-dish_brush.head-cat_head.hat-bow"

// Its hamper is the only tool with a square peg, and its hat is locked, so it can't have a basket.
pub const busy = "mint.shelves.dishes.laundry.dog.base-tea_tray.wheel_1-caster.wheel_2-caster.wheel_3-caster.bay_1-tin_cell.bay_2-tin_cell.bay_3-tin_cell.waist-swivel.body-washer.arm_1-long_arm.arm_2-noodle_arm.arm_3-girder_arm.arm_4-noodle_arm.hand_1-pincer.hand_2-dish_brush.hand_3-hamper.hand_4-ball_flinger.head-bookworm.hat-antenna-locked"

// It only just stands on its base, and wouldn't with its heavier tool in the higher, right hand.
pub const teeterer = "mint.dog.base-saucer.wheel_1-caster.wheel_2-caster.bay_1-potato.bay_2-tin_cell.waist-spring.body-egg.arm_1-twig_arm.arm_2-twig_arm.hand_1-ball_flinger.hand_2-duster.head-dome_head.hat-bow"

pub fn benny(paint: Paint = :mint, given_name: Str = "") -> Character {
  Character { design: showroom.first_design(), paint, given_name }
}

pub fn pip() -> Character {
  Character { design: linked(cook), paint: :mint, given_name: "" }
}

// It does all twelve chores, and is about as tall and as wide as a robot can be. Its list has 21
// lines, which is the most.
pub const giant = "mint.plants.shelves.pancakes.dishes.floors.dusting.laundry.stairs.dog.socks.stories.music.base-barge.wheel_1-boot.wheel_2-boot.wheel_3-boot.wheel_4-boot.wheel_5-boot.bay_1-potato.bay_2-tin_cell.bay_3-lightning_jar.bay_4-lightning_jar.bay_5-lightning_jar.waist-mast.body-boiler.arm_1-long_arm.arm_2-girder_arm.arm_3-piston_arm.arm_4-bead_arm.arm_5-twig_arm.arm_6-noodle_arm.hand_1-bone_rod.hand_2-vacuum.hand_3-hamper.hand_4-whisk.hand_5-dish_brush.hand_6-mister.head-bookworm.hat-gramophone"

// No name is wider than this.
pub const widest_name = "WWWWWWWWWWWWWWWWWWWWWWWW"

pub fn random_character(seed: Int) -> Character {
  robot = Robot(random_build(seed), Set()) catch _ { panic("a random build works") }
  Character {
    design: Design(robot),
    paint: Paint.all[seed % Paint.all.size],
    given_name: "No. {seed}",
  }
}

// Twelve robots, from the smallest to the largest, with every paint and many kinds of part.
pub fn crowd() -> List<Character> {
  large = Character { design: linked(giant), paint: :plum, given_name: widest_name }
  [large, pip(), Character { ..large, paint: :blank }] + List.filled_by(9, random_character)
}

// The robots that the tests know by name. One that ends in `_link` is the text of its link.
import ./art/paint { Paint }
import ./character { Character }
import ./chores { Chore }
import ./design { Design }
import ./helpers { changed, linked }
import ./layout { Build }
import ./parts { Part }
import ./places { Place }
import ./robot { Robot }
import ./showroom

// A small robot whose figures are worked out by hand in the tests. It carries a watering can.
pub fn gardener() -> Build {
  parts: List<(Place, Part)> = [
    (:base, :saucer), (:wheel_1, :caster), (:wheel_2, :caster), (:bay_1, :tin_cell),
    (:waist, :swivel), (:body, :can), (:arm_1, :noodle_arm), (:arm_2, :girder_arm),
    (:hand_1, :glove), (:hand_2, :watering_can), (:head, :box_head), (:hat, :antenna),
  ]

  Map.of(parts, pair => pair)
}

// The gardener on a base that's wide enough for it. It uses exactly the 40 watts that it has.
pub fn steady_gardener() -> Build {
  changed(gardener(), [(:base, :tea_tray), (:wheel_3, :caster), (:hat, :bow)])
}

// The steady gardener, with "Water the plants" ticked and nothing locked.
pub fn gardener_design() -> Design { Design(Robot(steady_gardener(), Set.of([Chore.plants]))) }

// It uses 67 of its 80 watts, from two Tin batteries. Only its base is locked.
pub const pip_link = "mint.pancakes.dishes.stairs.base-saucer-locked.wheel_1-track.wheel_2-track.bay_1-tin_cell.bay_2-tin_cell.waist-swivel.body-egg.arm_1-twig_arm.arm_2-twig_arm.hand_1-whisk.hand_2-dish_brush.head-dome_head.hat-bow"

// It uses 93 of its 110 watts, from a Lightning jar and a Tin battery. Only its base is locked.
pub const marconi_link = "mint.pancakes.dishes.dusting.stairs.music.base-saucer-locked.wheel_1-track.wheel_2-track.bay_1-lightning_jar.bay_2-tin_cell.waist-swivel.body-egg.arm_1-twig_arm.arm_2-twig_arm.hand_1-whisk.hand_2-dish_brush.head-radio.hat-propeller"

// It has four hands, and gloves in two of them.
pub const mittens_link = "tomato.pancakes.dishes.base-wagon.wheel_1-caster.wheel_2-caster.wheel_3-caster.wheel_4-caster.bay_1-tin_cell.bay_2-tin_cell.waist-swivel.body-barrel.arm_1-twig_arm.arm_2-twig_arm.arm_3-twig_arm.arm_4-twig_arm.hand_1-whisk.hand_2-glove.hand_3-glove.hand_4-dish_brush.head-cat_head.hat-bow"

// Its hamper is the only tool with a square peg, and its hat is locked, so it can't have a basket.
pub const busy_link = "mint.shelves.dishes.laundry.dog.base-tea_tray.wheel_1-caster.wheel_2-caster.wheel_3-caster.bay_1-tin_cell.bay_2-tin_cell.bay_3-tin_cell.waist-swivel.body-washer.arm_1-long_arm.arm_2-noodle_arm.arm_3-girder_arm.arm_4-noodle_arm.hand_1-pincer.hand_2-dish_brush.hand_3-hamper.hand_4-ball_flinger.head-bookworm.hat-antenna-locked"

// It only just stands on its base, and wouldn't with its heavier tool in the higher, right hand.
pub const teeterer_link = "mint.dog.base-saucer.wheel_1-caster.wheel_2-caster.bay_1-potato.bay_2-tin_cell.waist-spring.body-egg.arm_1-twig_arm.arm_2-twig_arm.hand_1-ball_flinger.hand_2-duster.head-dome_head.hat-bow"

pub fn benny(paint: Paint = :mint, given_name: Str = "") -> Character {
  Character { design: showroom.first_design(), paint, given_name }
}

pub fn pip() -> Character {
  Character { design: linked(pip_link), paint: :mint, given_name: "" }
}

// It does all twelve chores, and is about as tall and as wide as a robot can be. Its list has 21
// lines, which is the most.
pub const giant_link = "mint.plants.shelves.pancakes.dishes.floors.dusting.laundry.stairs.dog.socks.stories.music.base-barge.wheel_1-boot.wheel_2-boot.wheel_3-boot.wheel_4-boot.wheel_5-boot.bay_1-potato.bay_2-tin_cell.bay_3-lightning_jar.bay_4-lightning_jar.bay_5-lightning_jar.waist-mast.body-boiler.arm_1-long_arm.arm_2-girder_arm.arm_3-piston_arm.arm_4-bead_arm.arm_5-twig_arm.arm_6-noodle_arm.hand_1-bone_rod.hand_2-vacuum.hand_3-hamper.hand_4-whisk.hand_5-dish_brush.hand_6-mister.head-bookworm.hat-gramophone"

// No name is wider than this.
pub const widest_name = "WWWWWWWWWWWWWWWWWWWWWWWW"

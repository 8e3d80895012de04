// Holds ticks, swaps and regrows against a slow model, which tries every way to fill the bays.
import random
import ./chores { Chore }
import ./design { Design, Refusal }
import ./helpers { allowed_fillings, changed, leads, linked, locked, tin_can_power, works }
import ./layout { Build }
import ./parts { Part, parts_of }
import ./physics
import ./places { Place, places_of }
import ./random_robots { hungry }
import ./robot { Robot }
import ./sample_robots { marconi_link, pip_link }
import ./showroom
import ./support

fn bays_of(base: Part) -> List<Place> { places_of(:battery)[..base.bays()].map(bay => bay) }

fn jars_in(build: Build, bays: [Place]) -> Int {
  bays.count(bay => build.get(bay) == Part.lightning_jar)
}

// The batteries that a change has to leave where they are. `swapped` is the one that's put in.
fn kept_batteries(design: Design, swapped: [(Place, Part)] = []) -> Build {
  var kept = copy design.robot.build
  kept.retain((place, part) => part != :tin_cell or design.is_locked(place))
  kept = changed(kept, swapped)
  kept.retain((place, _) => place.kind == :battery)
  kept
}

fn open_bays(base: Part, kept: Build) -> List<Place> {
  bays_of(base).filter(bay => not kept.has(bay))
}

// What has to be true of the batteries after any change.
fn expect_fewest_jars(after: Build, kept: Build, largest: Part) {
  for bay in bays_of(after[:base]) { expect not kept.has(bay) or after.get(bay) == kept.get(bay) }

  bays = open_bays(after[:base], kept)
  added = jars_in(after, bays)
  if added == 0 { return }
  expect after[:base] == largest and not tin_can_power(after, bays)
  for other in allowed_fillings(after, bays) {
    expect jars_in(other, bays) >= added or not works(other, Set())
  }
}

// A refusal for power gives the watts that there would be with a jar in every open bay.
fn expect_all_the_watts(refusal: Refusal, kept: Build) {
  if refusal is :unsupported(trouble) and trouble.fault is :underpowered(used, supplied) {
    expect supplied == bays_of(trouble.base).sum(bay => kept.get(bay)?.supply() else 70)
    expect used > supplied
  }
}

fn largest_base(design: Design) -> Part {
  if design.is_locked(:base) { design.robot.build[:base] } else { :barge }
}

test "a swap gets the fewest jars, and only where Tin batteries can't power it" (seed: u32) {
  set_time_limit(120s)
  design = hungry(seed)
  var rng = random.new(seed)
  for place in leads(design) {
    for part in rng.sample(parts_of(place.kind), 3) {
      kept = kept_batteries(design, [(place, part)])
      after = design.swapped(place, part) catch refusal {
        expect_all_the_watts(refusal, kept)
        continue
      }

      largest = if place == :base { part } else { largest_base(design) }
      expect_fewest_jars(after.robot.build, kept, largest)
    }
  }
}

test "a tick gets the fewest jars, and only where Tin batteries can't power it" (seed: u32) {
  set_time_limit(120s)
  design = hungry(seed)
  kept = kept_batteries(design)
  for chore in random.new(seed).sample(Chore.all, 3) {
    after = design.with_chore(chore, seed) catch refusal {
      expect_all_the_watts(refusal, kept)
      continue
    }

    expect_fewest_jars(after.robot.build, kept, largest_base(design))
  }
}

test "a regrow starts without the unlocked batteries, and gets the fewest jars" (seed: u32) {
  set_time_limit(120s)
  design = hungry(seed)
  var kept = kept_batteries(design)
  kept.retain((bay, _) => design.is_locked(bay))
  after = design.regrown(seed)
  if after != design {
    expect_fewest_jars(after.robot.build, kept, largest_base(design))
  }
}

test "unticking adds no jars" (seed: u32) {
  set_time_limit(120s)
  design = hungry(seed)
  for chore in design.robot.chores {
    for bay, battery in design.without_chore(chore, seed).robot.build {
      expect battery != :lightning_jar or design.robot.build.get(bay) == battery
    }
  }
}

// With no chores, a swap that keeps the sockets as they are has just one robot to try.
test "a swap is refused only if no batteries that the page may add would do" (seed: u32) {
  set_time_limit(120s)
  worker = hungry(seed)
  idle = Design(Robot(copy worker.robot.build, Set()))
  design = locked(idle, worker.locks.keys() + [Place.base])
  before = design.robot.build
  for place in leads(design) {
    for part in parts_of(place.kind) {
      if part.wrist() != before[place].wrist() or part.shoulders() != before[place].shoulders() {
        continue
      }

      _ = design.swapped(place, part) catch refusal {
        :unsupported(trouble) = refusal else continue
        places = before.keys().filter(other => other.lead() == place)
        bare = changed(copy before, places.map(other => (other, part)))
        bays = open_bays(bare[:base], kept_batteries(design, [(place, part)]))
        powered = allowed_fillings(bare, bays).filter(physics.is_powered)
        expect not powered.any(build => works(build, Set()))
        match powered.map(physics.load).min() {
          none => expect trouble.fault is :underpowered(_, _)
          some(load) if load > trouble.base.capacity() =>
            expect trouble.fault == :overloaded(load, trouble.base.capacity())
          else => expect trouble.fault == :unsteady
        }
      }
    }
  }
}

// Few of the robots above are near tipping, so this draws tall ones with any tools on any arms.
test "a plan that's near tipping gets the fewest jars that stand it up" (seed: u32) {
  set_time_limit(120s)
  var rng = random.new(seed)
  for _ in 0..20 {
    var plan = changed(Map(), [(:base, :tea_tray), (:waist, :mast), (:body, :barrel)])
    for place in [Place.wheel_1, :head, :hat, :hand_1, :hand_2, :hand_3, :hand_4] {
      part = rng.choice(parts_of(place.kind)) else panic("every kind has parts")
      plan[place] = part
      if part.wrist() is some(wrist) and place.host() is some(arm) {
        plan[arm] = if wrist == :round { :twig_arm } else { :girder_arm }
      }
    }

    plan = changed(plan, [(:wheel_2, plan[:wheel_1]), (:wheel_3, plan[:wheel_1])])
    after = support.support(plan, Set(), Map(), [Part.tea_tray], :jars_too) catch _ {
      expect not allowed_fillings(plan, bays_of(:tea_tray)).any(build => works(build, Set()))
      continue
    }

    expect_fewest_jars(after.build, Map(), :tea_tray)
  }
}

// Its first plan would work with a jar.
test "a swap tries every plan with Tin batteries before any with a jar" {
  design = linked(
    "mint.pancakes.dusting.stories.base-saucer-locked.wheel_1-caster.wheel_2-caster.bay_1-tin_cell.bay_2-tin_cell.waist-bellows.body-can.arm_1-bead_arm.arm_2-bead_arm.hand_1-whisk.hand_2-duster.head-bookworm.hat-bowler"
  )
  expect design.swapped(:hand_2, :whisk).robot.build
    == changed(design.robot.build, [(:hand_1, :duster), (:hand_2, :whisk)])
}

test "a tick takes a swap that needs no jar, though one with a jar would change less" {
  design = linked(
    "mint.pancakes.floors.laundry.stairs.music.base-tea_tray-locked.wheel_1-track.wheel_2-track.wheel_3-track.bay_1-tin_cell.bay_2-tin_cell.bay_3-tin_cell.bay_4-tin_cell.waist-spring.body-egg.arm_1-girder_arm.arm_2-girder_arm.hand_1-frying_pan.hand_2-vacuum.head-radio.hat-sock_basket"
  )
  expect design.with_chore(:shelves, each(0..4)).robot.build
    == changed(design.robot.build, [(:arm_1, :long_arm), (:hand_1, :whisk)])
}

test "a regrow takes no jar while it can find a robot that needs none" {
  expect not linked(pip_link).regrown(each(0..20)).robot.build.values().has(:lightning_jar)
}

test "a Tin battery that's swapped in for a jar stays, and the other bay gets the jar" {
  design = linked(marconi_link)
  expect design.swapped(:bay_1, :tin_cell).robot.build
    == changed(design.robot.build, [(:bay_1, :tin_cell), (:bay_2, :lightning_jar)])
}

test "a jar that the page added stays when it's spare, as one swapped in by hand does" {
  build = linked(pip_link).swapped(:hat, :propeller).swapped(:hat, :bow).robot.build
  expect jars_in(build, bays_of(:saucer)) == 1
}

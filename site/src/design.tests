import ./helpers { allowed_fillings, changed, leads, linked, locked, works }
import ./physics
import ./places
import ./random_robots { cramped, lightly_worked, random_build }
import ./sample_robots { gardener_design, steady_gardener }
import ./showroom

test "a swap that needs nothing more changes only that part" {
  expect gardener_design().swapped(:hat, :bowler).robot.build
    == changed(steady_gardener(), [(:hat, :bowler)])
}

test "a swap that's one watt over adds a battery" {
  expected = changed(steady_gardener(), [(:hat, :antenna), (:bay_2, :tin_cell)])
  expect gardener_design().swapped(:hat, :antenna).robot.build == expected
}

test "a swap is refused if a locked base has no bay left" {
  var design =
    locked(gardener_design(), [:base]).swapped(:waist, :scissor_lift).swapped(:hat, :rain_cloud)
  design = design.swapped(:bay_1, :potato).swapped(:bay_2, :potato).swapped(:bay_3, :potato)
  expect physics.watts_used(design.robot.build) == 80

  // A jar in place of the last Tin battery would give the power, until that's locked.
  expect design.swapped(:head, :radio) fails :unsupported(Unsupported {
    base: :tea_tray,
    fault: :unsteady,
  })

  design.set_lock(:bay_4, true)
  expect design.swapped(:head, :radio) fails :unsupported(Unsupported {
    base: :tea_tray,
    fault: :underpowered(90, 85),
  })
}

test "swapping one wheel swaps them all" {
  build = gardener_design().swapped(:wheel_3, :spoked_wheel).robot.build
  expect [Place.wheel_1, :wheel_2, :wheel_3].all(place => build.get(place) == Part.spoked_wheel)
}

test "a chore whose tool is swapped out goes to another part" {
  build = gardener_design().swapped(:hand_2, :magnet).robot.build
  expect build.get(:hand_2) == Part.magnet
  expect build.get(:hand_1) is some(:mister | :watering_can)
}

test "a new arm gets a tool that fits it" {
  build = locked(gardener_design(), [:hand_1]).swapped(:arm_2, :twig_arm).robot.build
  expect build.get(:hand_2) == Part.mister and build.get(:body) == Part.can
}

test "a swap can't disturb a locked part" {
  expect locked(gardener_design(), [:hat]).swapped(:hat, :bowler) fails :locked(:bow)
  expect locked(gardener_design(), [:wheel_2]).swapped(:wheel_3, :boot) fails :locked(:caster)
  expect locked(gardener_design(), [:hand_2]).swapped(:arm_2, :twig_arm) fails :clash(_)
  expect locked(gardener_design(), [:arm_2]).swapped(:hand_2, :mister) fails :clash(_)
  expect locked(gardener_design(), [:body, :hand_1, :hat]).swapped(:hand_2, :magnet) fails :no_room
}

test "a base that's too small is refused, and a larger one stays" {
  expect gardener_design().swapped(:base, :saucer) fails :unsupported(Unsupported {
    base: :saucer,
    fault: :unsteady,
  })

  expect gardener_design().swapped(:base, :barge).swapped(:hat, :bowler).robot.build.get(:base)
    == Part.barge
}

test "unticking a chore takes its tool off, and the base shrinks" {
  build = gardener_design().swapped(:base, :barge).without_chore(:plants, 1).robot.build
  expect build.get(:hand_2) == Part.magnet and build.get(:base) == Part.tea_tray
  expect locked(gardener_design(), [:hand_2]).without_chore(:plants, 1).robot.build.get(:hand_2)
    == Part.watering_can
}

test "with nothing locked, the chores can be ticked in any order" (seed: u32) {
  var order = Chore.all.map(chore => chore), rng = random.new(seed)
  rng.shuffle(edit order)
  var design = gardener_design().regrown(seed)
  for chore in order { design = design.with_chore(chore, rng.below(1000)) }
  expect design.robot.chores.size == 12

  for chore in order { design = design.without_chore(chore, rng.below(1000)) }
  expect design.robot.build.get(:body)?.shoulders() == 2
}

test "a swap that upsets no chore or socket changes only the batteries and the base besides" (
  seed: u32,
  part: Part,
) {
  before = random_build(seed)
  place = places.places_of(part.kind())[0]
  was = before.get(place) else return
  if part.wrist() != was.wrist() or part.shoulders() != was.shoulders() { return }

  var others = copy before
  others.retain((other, _) => other.lead() != place)
  design = Design(Robot(before, Set.of(others.values().flat_map(other => other.chores()))))
  after = (design.swapped(place, part) catch :unsupported(_) { return }).robot.build
  for other, kept in others {
    if other.kind is not :base | :battery and after.has(other) { expect after.get(other) == kept }
  }
}

// Limbs are left out, since a new one is made to match the others.
test "regrowing brings something new, whichever one part is unlocked" (seed: u32) {
  roomy = Design(Robot(lightly_worked(seed).swapped(:base, :barge).robot.build, Set()))
  for free in [Place.wheel_1, :waist, :body, :head, :hat] {
    var design = copy roomy
    for place in roomy.robot.build.keys() { design.set_lock(place, place.lead() != free) }
    expect design.regrown(seed) != design
  }
}

type Step = tick(Chore) | untick(Chore) | lock(Place) | swap(Place, u8) | regrow(u8)

fn after(take design: Design, step: Step) -> Design {
  match step {
    :tick(chore) => design.with_chore(chore, 1)
    :untick(chore) => design.without_chore(chore, 1)
    :regrow(seed) => design.regrown(seed)
    :swap(place, pick) => {
      choices = parts_of(place.kind)
      if design.robot.build.has(place) {
        design.swapped(place, choices[Int(pick) % choices.size])
      } else {
        design
      }
    }
    :lock(place) => {
      design.set_lock(place, not design.is_locked(place))
      design
    }
  }
}

// The other faults would be slips in the planner, and would mean nothing to a customer.
test "a plan is only ever refused for its power, its weight or its balance" (steps: List<Step>) {
  var design = gardener_design()
  for step in steps {
    design = after(copy design, step) catch refusal {
      if refusal is :unsupported(trouble) {
        expect trouble.fault is :underpowered(_, _) | :overloaded(_, _) | :unsteady
      }

      continue
    }
  }
}

test "a spare battery stays in if the robot would tip without it" {
  var design = Design(Robot(top_heavy(), Set()))
  expected = changed(top_heavy(), [(:bay_4, :lightning_jar)])
  expect design.swapped(:bay_4, :lightning_jar).robot.build == expected
  design.set_lock(:base, true)
  expect design.swapped(:bay_4, :lightning_jar).robot.build == expected
}

test "a new battery goes on the light side, if it would tip the robot on the heavy one" {
  design = locked(showroom.first_design(), [:base])
  expect design.swapped(:bay_2, :potato) succeeds
  expect design.swapped(:bay_2, :potato).robot.build
    == changed(design.robot.build, [(:bay_2, :potato), (:bay_4, :tin_cell)])
}

fn top_heavy() -> Build {
  changed(steady_gardener(), [
    (:wheel_1, :spoked_wheel), (:wheel_2, :spoked_wheel), (:wheel_3, :spoked_wheel),
    (:bay_1, :potato), (:bay_2, :tin_cell), (:bay_3, :tin_cell), (:bay_4, :tin_cell),
    (:waist, :scissor_lift), (:body, :washer), (:arm_1, :piston_arm), (:arm_2, :twig_arm),
    (:arm_3, :noodle_arm), (:arm_4, :piston_arm), (:hand_1, :magnet), (:hand_2, :storybook),
    (:hand_3, :magnifier), (:hand_4, :watering_can), (:hat, :gramophone),
  ])
}

test "a swap that would work just as it is is accepted, on the same base" (
  seed: u32,
  part: Part,
  is_base_locked: Bool,
) {
  before = random_build(seed)
  var design = Design(Robot(copy before, Set()))
  design.set_lock(:base, is_base_locked)
  for place in before.keys() {
    if place.kind != part.kind() or place.kind == :base { continue }
    bare = changed(
      copy before,
      before.keys().filter(other => other.lead() == place.lead()).map(other => (other, part)),
    )
    _ = Robot(bare, Set()) catch _ { continue }
    expect design.swapped(place, part).robot.build.get(:base) == before.get(:base)
  }
}

fn is_in_limb(place: Place, other: Place) -> Bool {
  place == other
    or (place.kind == :tool and place.host() == other)
    or (other.kind == :tool and other.host() == place)
}

// The claims leave out these swaps, in which the planner has to find a chore another part.
test "swapping out a worker changes only what its chore needs, and nothing to save power" (
  seed: u32,
) {
  design = lightly_worked(seed)
  before = design.robot.build
  for place, worker in before {
    if place != place.lead() or not worker.chores().any(chore => design.robot.chores.has(chore)) {
      continue
    }

    for part in parts_of(place.kind) {
      after = (design.swapped(place, part) catch :no_room {
        expect place.kind == :wheel and design.robot.chores.has(:stairs)
        continue
      }).robot.build

      // Another worker may move, but it isn't traded for a different part.
      others = before.keys().filter(other => not is_in_limb(other.lead(), place))
      for chore in design.robot.chores {
        workers = others.map(other => before[other]).filter(other => can_do(other, chore))
        expect workers.is_empty()
          or can_do(part, chore)
          or workers.any(other => after.values().has(other))
      }

      hired = after.keys().filter(other => {
        after.get(other) != before.get(other)
          and after[other].chores().any(chore => design.robot.chores.has(chore))
      })

      for other in others {
        if other.kind is :base | :battery
            or other != other.lead()
            or after.get(other) == before.get(other) {
          continue
        }

        expect hired.any(job => is_in_limb(job, other))
          or after[other].shoulders() > before[other].shoulders()
      }
    }
  }
}

test "ticking a chore changes only the limbs that get a new worker, and shrinks nothing" (
  seed: u32,
  chore: Chore,
) {
  design = lightly_worked(seed).swapped(:base, :barge)
  (before, grown) = (design.robot.build, design.with_chore(chore, seed).robot)
  hired = grown.build.keys().filter(place => {
    grown.build.get(place) != before.get(place)
      and grown.build[place].chores().any(job => grown.chores.has(job))
  })

  for place, was in before {
    if place.kind == :battery or grown.build.get(place) == was { continue }
    expect hired.any(job => is_in_limb(job, place))
      or grown.build[place].shoulders() > was.shoulders()
  }
}

test "unticking a chore leaves the wheels, waist, head and hat that weren't there for it" (
  seed: u32,
) {
  design = lightly_worked(seed)
  for chore in design.robot.chores {
    after = design.without_chore(chore, seed).robot.build
    for place in [Place.wheel_1, :waist, :head, :hat] {
      expect can_do(design.robot.build[place], chore) or after[place] == design.robot.build[place]
    }
  }
}

test "there's always room for a swap that leaves each chore its worker" (
  seed: u32,
  part: Part,
  locks: List<Place>,
) {
  design = locked(lightly_worked(seed), locks)
  for place in design.robot.build.keys() {
    if place.kind != part.kind() or not keeps_its_workers(design.robot, place, part) { continue }
    _ = design.swapped(place, part) catch refusal { expect refusal != :no_room }
  }
}

// The robot with just that part swapped, and without whatever has lost its socket.
fn forced_swap(build: Build, place: Place, part: Part) -> Build {
  var forced = copy build
  for other in Place.all {
    if build.has(other) and other.lead() == place { forced[other] = part }
    if other != :base and not robot.has_socket(forced, other) { _ = forced.swap_remove(other) }
  }

  forced
}

// Tries every way to put Tin batteries in the bays that the customer has left to the workshop, and
// jars too if those can't give the power.
fn works_with_some_batteries(build: Build, design: Design) -> Bool {
  bays = places.places_of(:battery)[..build[:base].bays()]
    .filter(bay => not design.is_locked(bay) and (build.get(bay) else Part.tin_cell) == :tin_cell)
  allowed_fillings(build, bays).any(filled => works(filled, design.robot.chores))
}

// The swaps that are refused for power, load or balance.
fn unsupported_swaps(design: Design) -> List<(Place, Part)> {
  var refused = List<(Place, Part)>()
  for place in leads(design) {
    for part in parts_of(place.kind) {
      _ = design.swapped(place, part) catch refusal {
        if refusal is :unsupported(_) { refused.push((place, part)) }
      }
    }
  }

  refused
}

test "no swap is refused that some choice of batteries would make work" (seed: u32) {
  set_time_limit(120s)
  design = cramped(seed)
  for (place, part) in unsupported_swaps(design) {
    expect not works_with_some_batteries(forced_swap(design.robot.build, place, part), design)
  }
}

test "two tools can change hands on a base that carries no more" {
  design = linked(
    "mint.plants.laundry.stairs.music.base-tea_tray-locked.wheel_1-track.wheel_2-track.wheel_3-track.bay_1-tin_cell.bay_2-tin_cell.bay_3-tin_cell.bay_4-tin_cell.waist-spring.body-washer.arm_1-piston_arm.arm_2-twig_arm.arm_3-piston_arm.arm_4-piston_arm.hand_1-vacuum.hand_2-maraca.hand_3-hamper.hand_4-watering_can.head-cat_head.hat-bowler"
  )
  expect design.swapped(:hand_3, :watering_can) succeeds
}

test "a tool gets a lighter arm, if one that matches the others would be too heavy" {
  design = linked(
    "mint.plants.shelves.laundry.base-tea_tray-locked.wheel_1-caster.wheel_2-caster.wheel_3-caster.bay_1-tin_cell.bay_2-tin_cell.bay_3-tin_cell.waist-swivel.body-dresser.arm_1-long_arm.arm_2-piston_arm.arm_3-noodle_arm.arm_4-noodle_arm.arm_5-noodle_arm.arm_6-noodle_arm.hand_1-maraca.hand_2-watering_can.hand_3-pincer.hand_4-pincer.hand_5-pincer.hand_6-pincer.head-dome_head.hat-sock_basket"
  )
  expect design.swapped(:hand_3, :sponge).robot.build.get(:arm_3) == Part.girder_arm
}

// Gives each arm a tool and each tool an arm, from the lightest that fit. A tool that's in one of
// the `chosen` places stays.
fn with_light_limbs(take build: Build, chosen: [Place]) -> Build {
  for i in 0..build[:body].shoulders() {
    (arm, hand) = (places.places_of(:arm)[i], places.places_of(:tool)[i])
    if not build.has(arm) { build[arm] = :twig_arm }
    if build.get(hand)?.wrist() == build[arm].wrist() { continue }
    if chosen.has(hand) {
      build[arm] = if build[hand].wrist() is some(:round) { :twig_arm } else { :girder_arm }
    } else {
      build[hand] = if build[arm].wrist() is some(:round) { :glove } else { :magnet }
    }
  }

  build
}

// The swap with light limbs, and with each part that could take over a chore, in each place.
fn near_misses(design: Design, place: Place, part: Part) -> List<Build> {
  forced = forced_swap(design.robot.build, place, part)
  var builds: List<Build> = [with_light_limbs(copy forced, [place])]
  undone = design.robot.chores.keys().filter(chore => not robot.is_done(builds[0], chore))
  for other in forced.keys().filter(other => other == other.lead()) {
    for worker in parts_of(other.kind)
        .filter(worker => undone.any(chore => can_do(worker, chore))) {
      builds.push(with_light_limbs(forced_swap(forced, other, worker), [place, other]))
    }
  }

  builds
}

test "no swap is refused that needs only light limbs, and one part to take over a chore" (
  seed: u32,
) {
  set_time_limit(120s)
  design = cramped(seed)
  for (place, part) in unsupported_swaps(design) {
    for build in near_misses(design, place, part) {
      is_allowed = build.get(place) == part
        and design.locks.all(lock => build.get(lock) == design.robot.build.get(lock))
      expect not (is_allowed and works_with_some_batteries(build, design))
    }
  }
}

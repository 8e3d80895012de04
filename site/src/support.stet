// Adds batteries and enlarges the base until a planned robot can support itself.
import ./chores { Chore }
import ./layout { Build, keeps }
import ./parts { Part }
import ./physics
import ./places { Place, places_of }
import ./robot { Fault, Robot, has_socket }

// The kind of battery that the workshop adds, and takes out again when it's spare.
pub const standard_battery = Part.tin_cell

// Why a plan couldn't stand on `base`, which is the largest one that it was allowed.
pub data Unsupported { base: Part, fault: Fault }

// Stands `plan` on the first of `bases` that will do. The parts that are `fixed` stay as they are.
pub fn support(plan: Build, chores: Set<Chore>, fixed: Build, bases: [Part]) -> Robot {
  require not bases.is_empty()
  claim if succeeds { result.chores == chores and keeps(result.build, fixed) }

  for base in bases[..bases.size - 1] {
    return robot_on(base, plan, chores, fixed) catch _ { continue }
  }

  base = bases[bases.size - 1]
  robot_on(base, plan, chores, fixed) catch fault { fail Unsupported { base, fault } }
}

// The spare batteries come out, unless the robot needs their weight to stay upright.
fn robot_on(base: Part, plan: Build, chores: Set<Chore>, fixed: Build) -> Robot {
  claim if succeeds { result.chores == chores and keeps(result.build, fixed) }

  with_spares = stand_on(base, copy plan, fixed)
  var trimmed = copy with_spares
  remove_spare_batteries(edit trimmed, fixed)
  Robot(trimmed, copy chores) catch fault {
    if trimmed.size == with_spares.size { fail fault }
    Robot(with_spares, copy chores) catch _ { fail fault }
  }
}

fn stand_on(base: Part, take plan: Build, fixed: Build) -> Build {
  claim keeps(result, fixed)
  claim physics.is_powered(result) or every bay: Place { not is_free_bay(result, bay) }

  plan[Place.base] = base
  plan.retain((place, _) => place.kind != :battery or place.number <= base.bays())
  fill_axles(edit plan)
  for place, part in fixed { plan[place] = part }
  add_batteries(edit plan)
  plan
}

// A plan names only the first wheel, since the base decides how many there are.
fn fill_axles(edit build: Build) {
  wheel = build.get(:wheel_1) else return
  for place in places_of(:wheel) {
    if has_socket(build, place) { build[place] = wheel }
  }
}

fn remove_spare_batteries(edit build: Build, fixed: Build) {
  proved require keeps(build, fixed)
  claim keeps(build, fixed)

  for bay in reverse places_of(:battery) {
    spare_watts = physics.watts_supplied(build) - physics.watts_used(build)
    is_spare = build.get(bay) == standard_battery and spare_watts >= standard_battery.supply()
    if is_spare and not fixed.has(bay) { _ = build.swap_remove(bay) }
  }
}

fn add_batteries(edit build: Build) {
  // It stops only when there's enough power, or no bay is left.
  claim physics.is_powered(build) or every bay: Place { not is_free_bay(build, bay) }

  // It takes nothing away, and adds nothing to a build that had enough.
  claim keeps(build, old build)
  claim if physics.is_powered(old build) { identical(build, old build) }

  while not physics.is_powered(build) {
    bay = Place.all.first_where(place => is_free_bay(build, place)) else return
    build[bay] = standard_battery
  }
}

fn is_free_bay(build: Build, place: Place) -> Bool {
  place.kind == :battery and has_socket(build, place) and not build.has(place)
}

// Small steps that the tests of the rules share. The robots that they start from are in
// sample_robots.tests and random_robots.tests.
import ./chores { Chore }
import ./design { Design }
import ./layout { Build }
import ./link
import ./parts { Part }
import ./physics
import ./places { Place }
import ./robot { Robot }

pub fn changed(take build: Build, changes: [(Place, Part)]) -> Build {
  for (place, part) in changes { build[place] = part }
  build
}

pub fn without(take build: Build, gone: Place) -> Build {
  build.retain((place, _) => place != gone)
  build
}

pub fn locked(take design: Design, places: [Place]) -> Design {
  for place in places { design.set_lock(place, true) }
  design
}

// The places that can be picked. The first wheel stands for them all.
pub fn leads(design: Design) -> List<Place> {
  design.robot.build.keys().filter(place => place == place.lead())
}

pub fn works(build: Build, chores: Set<Chore>) -> Bool {
  _ = Robot(copy build, copy chores) catch _ { return false }
  true
}

pub fn tin_can_power(build: Build, bays: [Place]) -> Bool {
  physics.is_powered(changed(copy build, bays.map(bay => (bay, Part.tin_cell))))
}

// Every way to leave each of the bays empty or put a Tin battery in it, or else a Lightning jar if
// Tin batteries can't give the power.
pub fn allowed_fillings(build: Build, bays: [Place]) -> List<Build> {
  var batteries: List<Part> = [:tin_cell], bare = copy build
  if not tin_can_power(build, bays) { batteries.push(:lightning_jar) }
  bare.retain((place, _) => not bays.has(place))

  var builds: List<Build> = [bare]
  for bay in bays {
    choices = batteries.map(battery => (bay, battery))
    builds += builds.flat_map(emptier => choices.map(choice => changed(copy emptier, [choice])))
  }

  builds
}

pub fn linked(text: Str) -> Design { (link.read(text) else panic("that isn't a robot")).design }

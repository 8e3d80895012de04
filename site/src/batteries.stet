// Puts batteries into a build's bays, and takes them out.
part of support

fn add_batteries(edit build: Build) {
  // It stops only when there's enough power, or no bay is left.
  claim is_powered_or_full(build)

  // It takes nothing away, and adds nothing to a build that had enough.
  claim is_topped_up(build, old build)
  claim if physics.has_power(old build) { identical(build, old build) }

  while not physics.is_powered(build) {
    invariant is_topped_up(build, old build)

    bay = Place.all.first_where(place => is_free_bay(build, place)) else return
    spec before = build
    build[bay] = :tin_cell
    proof physics.one_more_part(before, build, bay, Part.tin_cell)
    proof one_more_battery(old build, before, build, bay)
  }
}

// Returns whether there were any.
fn remove_spare_batteries(edit build: Build, fixed: Build) -> Bool {
  proved require keeps(build, fixed)
  claim result or identical(build, old build)
  claim keeps(build, fixed)
  claim every place: Place {
    build.get(place) == (old build).get(place)
      or (place.kind == :battery and (old build).get(place) == :tin_cell and not build.has(place))
  }

  // It takes out none that's needed.
  claim if physics.has_power(old build) {
    physics.has_power(build)
  } else {
    identical(build, old build)
  }

  var had_spares = false
  for bay in reverse places_of(:battery) {
    spare_watts = physics.watts_supplied(build) - physics.watts_used(build)
    is_spare = build.get(bay) == :tin_cell and spare_watts >= Part.tin_cell.supply()
    if is_spare and not fixed.has(bay) {
      _ = build.swap_remove(bay)
      had_spares = true
    }
  }

  had_spares
}

fn open_bays(build: Build, fixed: Build) -> List<Place> {
  claim every bay: Place { result.has(bay) == is_open_bay(build, fixed, bay) }

  places_of(:battery).filter(bay => is_open_bay(build, fixed, bay))
}

// Each way to choose some of the bays.
fn subsets(bays: [Place]) -> List<List<Place>> {
  claim every chosen in result {
    every bay in chosen { bays.has(bay) }
  }

  var found: List<List<Place>> = [[]]
  for bay in bays { found += found.map(others => others + [bay]) }
  found
}

// Each open bay is tried with a Tin battery and without.
fn tin_fillings(bare: Build, fixed: Build) -> List<Build> {
  claim every build in result { differs_in_batteries(build, bare, fixed) }

  subsets(open_bays(bare, fixed)).map(chosen => with_tin_toggled(copy bare, chosen))
}

// Each of these bays loses its battery, or gets a Tin one if it had none.
fn with_tin_toggled(take build: Build, bays: [Place]) -> Build {
  claim every place: Place {
    result.get(place) == build.get(place)
      or (bays.has(place) and (not result.has(place) or result.get(place) == :tin_cell))
  }

  for bay in bays {
    if build.swap_remove(bay) is none { build[bay] = :tin_cell }
  }

  build
}

fn with_jars(take build: Build, bays: [Place]) -> Build {
  claim every place: Place {
    result.get(place) == if bays.has(place) { some(Part.lightning_jar) } else { build.get(place) }
  }

  for bay in bays { build[bay] = :lightning_jar }
  build
}

// The workshop may fill a bay that's free, or that has a Tin battery which isn't fixed.
fn is_open_bay(build: Build, fixed: Build, bay: Place) -> Bool {
  bay.kind == :battery
    and not fixed.has(bay)
    and (is_free_bay(build, bay) or build.get(bay) == :tin_cell)
}

fn is_free_bay(build: Build, place: Place) -> Bool {
  place.kind == :battery and has_socket(build, place) and not build.has(place)
}

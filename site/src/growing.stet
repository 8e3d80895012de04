// The attempts that attempts.stet makes. Each gives a robot, or none if it finds none that stands.
part of design

// A plan may be too heavy or too hungry where another isn't, so this many are tried.
const plans_to_try = 24

// With few parts unlocked, the dice often pick the same ones. They're thrown again this many times.
const most_rerolls = 24

// Grows a `design` into what the `wish` asks for. `refusal` is what the customer is told if no
// attempt works, which is the trouble that the usual plans last had.
type Grower { design: read Design, wish: read Wish, seed: Int = 0, refusal: Refusal = :no_room }
  claim every place in @design.locks { @wish.fixed.get(place) == @design.robot.build.get(place) }

// If there's no room for the chores, no other attempt would find any, so this fails at once.
fn Grower.usual_plans(edit self, batteries: Batteries) -> Design? {
  @first_to_stand(batteries, @seed) catch refusal {
    if refusal == :no_room { fail refusal }
    @refusal = refusal
    none
  }
}

// Throws the dice until the usual plans give some other robot.
fn Grower.rerolls(self, batteries: Batteries) -> Design? {
  claim if result is some(next) { @is_granted_by(next, batteries) }

  var rng = random.new(@seed)
  for throw in 0..=most_rerolls {
    seed = if throw == 0 { @seed } else { rng.below(1_000_000) }
    next = @first_to_stand(batteries, seed) catch _ { continue }
    if next != @design { return next }
  }

  none
}

// If no plan can support itself, the refusal gives the first one's trouble.
fn Grower.first_to_stand(self, batteries: Batteries, seed: Int) -> Design {
  claim if succeeds { @is_granted_by(result, batteries) }
  claim if fails refusal { is_true_of(refusal, @wish, batteries) }

  var rng = random.new(seed), stock = Part.all.map(part => part)
  var refusal: Refusal? = none
  for _ in 0..plans_to_try {
    rng.shuffle(edit stock)
    plan = planner.plan(@wish, stock) else break
    return @stand_up(plan, @bases(), batteries) catch trouble {
      if refusal is none { refusal = Refusal.unsupported(trouble) }
      continue
    }
  }

  fail refusal else Refusal.no_room
}

// One plan, with the lightest parts wherever no chore needs one. It's the same for every seed.
fn Grower.light_plan(self, batteries: Batteries) -> Design? {
  claim if result is some(light) { @is_granted_by(light, batteries) }

  var rng = random.new(0), stock = Part.all.map(part => part)
  rng.shuffle(edit stock)
  plan = try planner.plan(@wish, stock, filling: :lightest)
  @stand_up(plan, @bases(), batteries) catch _ { none }
}

// The light plan, with each part in turn that could take over a chore after this swap.
fn Grower.stand_in_plans(self, swapped: Place, part: Part, batteries: Batteries) -> Design? {
  claim if result is some(light) { @is_granted_by(light, batteries) }

  for (place, worker) in stand_ins(@design.robot, swapped, part) {
    if @wish.fixed.has(place) { continue }
    var wish = copy @wish
    wish.fixed[place] = worker
    return Grower { design: @design, wish }.light_plan(batteries) else continue
  }

  none
}

// Of the swaps that bring in a part for this chore, it takes one that adds the fewest jars, and
// then one that changes the fewest places.
fn Grower.nearest_swap(self, chore: Chore) -> Design? {
  swaps = @design.swaps_for(chore)
  nearest =
    try swaps.min_by(other => (@design.jars_added_in(other), @design.places_changed_in(other)))
  Design { robot: nearest.robot.entrusted_with(chore), locks: nearest.locks }
}

// Looks for a robot that leaves more tools alone than the `planned` one. It gets no more jars than
// that, and no bigger a base than that or the old one has.
fn Grower.gentler_than(self, planned: Design) -> Design? {
  claim if result is some(gentler) { @is_granted_by(gentler, :jars_too) }
  claim if result is some(gentler) and adds_no_jars(planned.robot.build, @design.robot.build) {
    adds_no_jars(gentler.robot.build, @design.robot.build)
  }

  widest = max(planned.robot.build[:base].width, @design.robot.build[:base].width)
  bases = @bases().filter(base => base.width <= widest)
  jars = @design.jars_added_in(planned)
  batteries: Batteries = if jars > 0 { :jars_too } else { :tin_only }
  for plan in sparing.gentler_plans(@wish, @design.robot.build, planned.robot.build) {
    gentler = @stand_up(plan, bases, batteries) catch _ { continue }
    if @design.jars_added_in(gentler) <= jars { return gentler }
  }

  none
}

fn Grower.stand_up(self, plan: Build, bases: [Part], batteries: Batteries) -> Design {
  sturdy = support.support(plan, @wish.chores, @wish.fixed, bases, batteries)
  Design { robot: sturdy, locks: @design.locks }
}

fn Grower.bases(self) -> List<Part> {
  bases_to_try(@wish.fixed, if @wish.may_shrink { none } else { @wish.liked.get(:base) })
}

// What would come of each swap that brings in a part for this chore.
fn Design.swaps_for(self, chore: Chore) -> List<Design> {
  claim every after in result { is_equipped_for(after, self, chore) }
  claim if result.is_empty() {
    every place, _ in @robot.build {
      every part: Part { not is_on_offer(self, chore, place, part) }
    }
  }

  var found = List<Design>()
  for place, _ in @robot.build {
    invariant if found.is_empty() {
      every tried, _ in @robot.build {
        _rest.has(tried) or every part: Part { not is_on_offer(self, chore, tried, part) }
      }
    }

    spec had_none = found.is_empty()
    for done, part in Part.all {
      invariant every after in found { is_equipped_for(after, self, chore) }
      invariant if found.is_empty() {
        had_none and every tried: Part {
          Int(tried) >= done or not is_on_offer(self, chore, place, tried)
        }
      }

      if place == place.lead() and part.kind() == place.kind and can_do(part, chore) {
        found.push(@swapped(place, part) catch _ { continue })
      }
    }
  }

  found
}

fn Design.places_changed_in(self, other: Design) -> Int {
  Place.all.count(place => other.robot.build.get(place) != @robot.build.get(place))
}

fn Design.jars_added_in(self, other: Design) -> Int {
  claim (result == 0) == adds_no_jars(other.robot.build, @robot.build)

  other.robot.build.count(
    (bay, part) => bay.kind == :battery and part == :lightning_jar and @robot.build.get(bay) != part
  )
}

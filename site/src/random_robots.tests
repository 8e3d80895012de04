// Robots that are picked by a seed. Each kind leans toward the cases that some rule finds hard.
import random
import ./art/paint { Paint }
import ./character { Character }
import ./chores { Chore }
import ./design { Design }
import ./helpers { leads, linked, locked }
import ./layout { Build }
import ./parts { Part, parts_of }
import ./places { Place }
import ./robot { Robot }
import ./sample_robots {
  gardener_design, giant_link, mittens_link, pip, pip_link, teeterer_link, widest_name,
}
import ./showroom

// Any size and shape, for the drawings and the links. It has had up to twelve chores and swaps.
pub fn random_build(seed: Int) -> Build {
  var maker = Maker(showroom.first_design(), seed)
  maker.tick_some(maker.rng.below(13))
  for place in maker.some_places(12) { maker.try_swap(place, maker.any_part(place)) }
  maker.design.robot.build
}

// It's grown for a few chores, which leaves room for any of them to move.
pub fn lightly_worked(seed: Int) -> Design {
  var maker = Maker(gardener_design().without_chore(:plants, seed), seed)
  maker.tick_some(4)
  maker.design.regrown(seed)
}

// For refusals. It's on the smallest base that will do, which is usually locked. So are two other
// parts.
pub fn cramped(seed: Int) -> Design {
  var maker = Maker(lightly_worked(seed), seed)
  maker.lock_some(2)
  maker.design.set_lock(:base, maker.rng.below(4) > 0)
  maker.design
}

// For sparing tools. Its limbs were chosen by hand. It has a few locks, and often a Long-reach arm.
pub fn fiddled(seed: Int) -> Design {
  var maker = Maker(showroom.first_design().without_chore(:plants, seed), seed)
  maker.tick_some(maker.rng.below(9))
  maker.design = maker.design.regrown(seed)
  maker.design.set_lock(:base, maker.rng.below(3) == 0)
  for place in maker.some_places(14) {
    if place != :base and maker.design.robot.build.has(place) {
      maker.try_swap(place, maker.any_part(place))
    }
  }

  if maker.rng.below(3) == 0 { maker.design = maker.design.without_chore(:shelves, seed) }
  maker.lock_some(maker.rng.below(4))
  maker.design
}

// For jars. It has little power to spare, batteries of every kind, and a few locks.
pub fn hungry(seed: Int) -> Design {
  idle = showroom.first_design().without_chore(:plants, seed).without_chore(:shelves, seed)
  var maker = Maker(idle, seed)
  maker.tick_some(maker.rng.below(7))
  maker.design = maker.design.regrown(seed)
  maker.design.set_lock(:base, maker.rng.below(5) > 0)
  for place in maker.rng.sample(leads(maker.design), 8) {
    choices = maker.rng.sample(parts_of(place.kind), 2)
    maker.try_swap(place, choices.max_by(part => part.watts) else panic("every kind has parts"))
  }

  locked(maker.design, maker.rng.sample(leads(maker.design), 2))
}

// For moves. It was loaded up on a locked base, so it's often near tipping. It has a few locks.
pub fn laden(seed: Int) -> Design {
  start = linked([pip_link, mittens_link, teeterer_link][seed % 3])
  var maker = Maker(locked(start, [:base]), seed)
  for _ in 0..20 {
    place = maker.some_places(1)[0]
    maker.try_swap(place, maker.any_part(place))
  }

  maker.design.set_lock(:base, maker.rng.below(2) == 0)
  maker.lock_some(maker.rng.below(3))
  maker.design
}

pub fn random_character(seed: Int) -> Character {
  robot = Robot(random_build(seed), Set()) catch _ { panic("a random build works") }
  Character {
    design: Design(robot),
    paint: Paint.all[seed % Paint.all.size],
    given_name: "No. {seed}",
  }
}

// Twelve robots, from the smallest to the largest, with every paint and many kinds of part.
pub fn crowd() -> List<Character> {
  large = Character { design: linked(giant_link), paint: :plum, given_name: widest_name }
  [large, pip(), Character { ..large, paint: :blank }] + List.filled_by(9, random_character)
}

type Maker { design: Design, seed: Int, rng: random.Rng }

fn Maker.new(take design: Design, seed: Int) -> Maker {
  Maker { design, seed, rng: random.new(seed) }
}

fn Maker.some_places(edit self, count: Int) -> List<Place> {
  @rng.sample(@design.robot.build.keys(), count)
}

fn Maker.any_part(edit self, place: Place) -> Part {
  @rng.choice(parts_of(place.kind)) else panic("every kind has parts")
}

// Nothing is locked yet, so a refusal fails the test.
fn Maker.tick_some(edit self, count: Int) {
  for chore in @rng.sample(Chore.all, count) { @design = @design.with_chore(chore, @seed) }
}

fn Maker.lock_some(edit self, count: Int) {
  places = @some_places(count)
  @design = locked(@design, places)
}

// An earlier swap may have taken the place away.
fn Maker.try_swap(edit self, place: Place, part: Part) {
  if @design.robot.build.has(place) {
    @design = @design.swapped(place, part) catch _ { return }
  }
}

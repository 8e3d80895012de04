import random
import ./helpers { changed }
import ./parts { parts_of }
import ./sample_robots { gardener }
import ./support

fn wish(chores: [Chore], fixed: [(Place, Part)] = [], liked: Build = Map()) -> Wish {
  Wish { chores: Set.of(chores), fixed: changed(Map(), fixed), liked, may_shrink: false }
}

fn planned(wanted: Wish) -> Build { plan(wanted, Part.all) else panic("there's no plan") }

fn shuffled(seed: Int) -> List<Part> {
  var stock = Part.all.map(part => part), rng = random.new(seed)
  rng.shuffle(edit stock)
  stock
}

test "every one of the 4,096 ways to fill in the order form gets a robot that works" {
  set_time_limit(120s)
  for ticks in 0..4096 {
    wanted = wish(Chore.all.filter(chore => (ticks >> Int(chore)) & 1 == 1))
    draft = plan(wanted, shuffled(ticks)) else panic("no plan for {ticks}")
    expect support.support(draft, wanted.chores, Map(), parts_of(:base), :tin_only).chores
      == wanted.chores
  }
}

// The first plan shows that there's an answer, so a search that gives up has missed it.
test "a plan is found whenever some robot has the fixed parts" (
  skipped: List<Chore>,
  locks: List<Place>,
  seed: u16,
) {
  chores = Chore.all.filter(chore => not skipped.has(chore))
  first = plan(wish(chores), shuffled(seed)) else panic("there's no plan")
  fixed = locks.filter_map(place => (place, try first.get(place)))
  second = plan(wish(chores, fixed: fixed), shuffled(Int(seed) + 1)) else panic("it gave up")
  expect fixed.all(((place, part)) => second.get(place) == part)
  expect chores.all(chore => is_done(second, chore)) and find_clash(second) is none
}

test "a new chore goes to an idle hand, whose arm changes to fit the tool" {
  draft = planned(wish([:plants, :laundry], liked: gardener()))
  expect draft.get(:hand_2) == Part.watering_can and draft.get(:hand_1) == Part.hamper
  expect draft.get(:arm_1) == Part.girder_arm
  expect draft.get(:body) == Part.can and draft.get(:hat) == Part.antenna
}

test "the body grows only when the hands run out" {
  expect planned(wish([:pancakes, :dishes])).get(:body)?.shoulders() == 2
  expect planned(wish([:pancakes, :dishes, :music, :stairs])).get(:body)?.shoulders() == 2
  expect planned(wish([:pancakes, :dishes, :dog])).get(:body)?.shoulders() == 4
  expect planned(wish(Chore.all)).get(:body)?.shoulders() == 6
}

test "a fixed arm gets a tool that has its shape" {
  arms: List<(Place, Part)> = [(:arm_1, :twig_arm), (:arm_2, :twig_arm), (:body, :egg)]
  draft = planned(wish([:pancakes, :dishes], fixed: arms))
  expect draft.get(:hand_1) == Part.whisk and draft.get(:hand_2) == Part.dish_brush
}

test "there's no plan if the fixed parts leave no room" {
  expect plan(wish([:pancakes, :dishes, :dog], fixed: [(:body, :egg)]), Part.all) is none
  expect plan(wish([:stairs], fixed: [(:wheel_1, :caster)]), Part.all) is none
}

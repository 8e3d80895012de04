// Plans that leave the tools alone. The planner starts from the chores, so it can take off or move
// a tool that could have stayed. This works the other way round. It deals the tools out to the
// hands, fits arms to them, and then sees to any chore that's left.
import ./chores { Chore }
import ./layout { Build, keeps, with_part }
import ./parts { Part, can_do, parts_of }
import ./places { Place, places_of }
import ./planner { Wish }
import ./robot { is_done }

// Deals tools to the `hands` of the `planned` robot, which is the one to beat. A deal is a list
// with a tool for each of them, and `liked_tools` are those that the wish would leave there.
type Dealer { wish: read Wish, planned: read Build, hands: List<Place>, liked_tools: List<Part?> }

// What a deal does to the liked tools. A hand is upset if it no longer has its own.
data Harm { lost_tools: List<Part>, upset_hands: Int }

// Builds are compared by these in turn, and the lowest is the best. After the tools, it's best to
// change few other parts, to add no second part for a chore, and to match the parts that are there.
data Cost {
  lost_tools: Int,
  upset_hands: Int,
  changed_parts: Int,
  workers: Int,
  unfamiliar_parts: Int,
}

Cost is Ordered

// The plans that take off fewer tools than the `planned` robot or leave more in their hands, and
// are no worse in either way. The gentlest come first. They may not be able to support themselves.
pub fn gentler_plans(wish: Wish, before: Build, planned: Build) -> List<Build> {
  claim every plan in result { is_plan_for(plan, wish) }

  hands = places_of(:tool).filter(hand => planned.has(hand))
  dealer = Dealer { wish, planned, hands, liked_tools: hands.map(hand => wish.liked.get(hand)) }
  armed = dealer.gentler_deals(before).flat_map(deal => dealer.with_arms(deal))
  able = armed.flat_map(build => dealer.with_chores_done(build))
  dealer.cheapest_first(able).map(build => as_plan(build, wish))
}

// Like the planner's, it has the fixed parts, and neither adds a battery nor takes one away.
pub spec fn is_plan_for(plan: Build, wish: Wish) -> Bool {
  keeps(plan, wish.fixed) and every bay: Place {
    bay.kind != :battery or wish.fixed.has(bay) or plan.get(bay) == wish.liked.get(bay)
  }
}

// The deals that do the chores which need a tool, and do less harm than the planned robot's.
fn Dealer.gentler_deals(self, before: Build) -> List<List<Part>> {
  planned_harm = @harm_of(@tools_in(@planned))
  if planned_harm.upset_hands == 0 { return [] }

  chores = @chores_for_tools()
  @deals([], @tools_to_deal(before), planned_harm.upset_hands).filter(deal => {
    chores.all(chore => deal.any(tool => can_do(tool, chore)))
      and @harm_of(deal).is_less_than(planned_harm)
  })
}

// The chores that the planned robot does with nothing but a tool.
fn Dealer.chores_for_tools(self) -> Set<Chore> {
  @wish.chores.filter(
    chore => @planned.all((place, part) => place.kind == :tool or not can_do(part, chore))
  )
}

// The planned robot's tools and the liked ones that it lost. A chore may also go back to a tool
// that did it `before`, even one that has just been swapped out.
fn Dealer.tools_to_deal(self, before: Build) -> List<Part> {
  planned_tools = @tools_in(@planned)
  tools = planned_tools + @lost_tools(planned_tools)
  old_workers = before.values().filter(part => part.kind() == :tool and @is_worker(part))
  tools + without(old_workers, tools)
}

// Each way to fill the hands after the `dealt` ones, from the tools that are `left`.
fn Dealer.deals(self, dealt: [Part], left: [Part], most_upset: Int) -> List<List<Part>> {
  if @upset_hands(dealt) > most_upset { return [] }
  hand = @hands.get(dealt.size) else return [dealt]
  Set.of(left)
    .keys()
    .filter(tool => (@wish.fixed.get(hand) else tool) == tool)
    .flat_map(tool => @deals(dealt + [tool], without(left, [tool]), most_upset))
}

// The planned robot with this deal, and each choice of arms for it. The liked waist is put back,
// since the planner may have changed it to do an arm's work.
fn Dealer.with_arms(self, deal: [Part]) -> List<Build> {
  var dealt = with_part(copy @planned, :waist, @wish.liked.get(:waist) else @planned[:waist])
  for i, tool in deal { dealt[@hands[i]] = tool }

  var builds: List<Build> = [dealt]
  for i, arm in places_of(:arm)[..deal.size] {
    choices = @arms_for(deal[i], arm)
    builds = builds.flat_map(build => choices.map(part => with_part(copy build, arm, part)))
  }

  builds
}

// An arm stays if it's fixed or fits its tool. Otherwise each that fits is tried, but for one
// that's meant for a chore that isn't ticked.
fn Dealer.arms_for(self, tool: Part, arm: Place) -> List<Part> {
  fitting = parts_of(:arm).filter(part => part.wrist() == tool.wrist())
  if @wish.fixed.get(arm) is some(fixed) { return fitting.filter(part => part == fixed) }
  if @wish.liked.get(arm) is some(liked) and fitting.has(liked) { return [liked] }
  fitting.filter(part => part.chores().is_empty() or @is_worker(part))
}

// If the arms have left a chore undone, these are the ways for an arm or the waist to take it on.
fn Dealer.with_chores_done(self, build: Build) -> List<Build> {
  undone = @wish.chores.filter(chore => not is_done(build, chore))
  if undone.is_empty() { return [build] }

  var builds = List<Build>()
  for place, was in build {
    if place.kind is not :arm | :waist or @wish.fixed.has(place) { continue }
    for part in parts_of(place.kind) {
      if part.wrist() == was.wrist() and undone.all(chore => can_do(part, chore)) {
        builds.push(with_part(copy build, place, part))
      }
    }
  }

  builds
}

// Each cost is worked out once, and not at every comparison.
fn Dealer.cheapest_first(self, builds: [Build]) -> List<Build> {
  costed = builds.map(build => (@cost_of(build), build))
  costed.sorted_by(((cost, _)) => cost).map(((_, build)) => build)
}

fn Dealer.cost_of(self, build: Build) -> Cost {
  deal = @tools_in(build)
  familiar = @wish.liked.values() + @planned.values()
  Cost {
    lost_tools: @lost_tools(deal).size,
    upset_hands: @upset_hands(deal),
    changed_parts: build.count((place, part) => @wish.liked.get(place) != part),
    workers: build.count((_, part) => @is_worker(part)),
    unfamiliar_parts: build.count((_, part) => not familiar.has(part)),
  }
}

// A build here is a copy of the planned robot, so it still has the base, the wheels and the
// batteries that support.stet chose for other limbs. A plan leaves those to be chosen afresh. It
// starts from the wish, so its claim holds however the build was found.
fn as_plan(build: Build, wish: Wish) -> Build {
  claim is_plan_for(result, wish)

  var plan = copy wish.fixed
  for done, place in Place.all {
    invariant every bay: Place {
      bay.kind != :battery
        or wish.fixed.has(bay)
        or plan.get(bay) == if Int(bay) < done { wish.liked.get(bay) } else { none }
    }

    if plan.has(place) or place != place.lead() or place == :base { continue }
    part = if place.kind == :battery { wish.liked.get(place) } else { build.get(place) }
    plan[place] = part else continue
  }

  plan
}

fn Dealer.harm_of(self, deal: [Part]) -> Harm {
  Harm { lost_tools: @lost_tools(deal), upset_hands: @upset_hands(deal) }
}

// It's no worse in either way, and better in one.
fn Harm.is_less_than(self, other: Harm) -> Bool {
  without(@lost_tools, other.lost_tools).is_empty()
    and @upset_hands <= other.upset_hands
    and (@lost_tools.size < other.lost_tools.size or @upset_hands < other.upset_hands)
}

fn Dealer.lost_tools(self, deal: [Part]) -> List<Part> {
  without(@liked_tools.filter_map(tool => tool), deal)
}

// The deal may be unfinished.
fn Dealer.upset_hands(self, deal: [Part]) -> Int {
  var count = 0
  for i, tool in deal {
    if @liked_tools[i] is some(liked) and liked != tool { count += 1 }
  }

  count
}

fn Dealer.tools_in(self, build: Build) -> List<Part> { @hands.map(hand => build[hand]) }

fn Dealer.is_worker(self, part: Part) -> Bool { @wish.chores.any(chore => can_do(part, chore)) }

// Takes one part away for each of the `gone`.
fn without(parts: [Part], gone: [Part]) -> List<Part> {
  var left: List<Part> = parts
  for part in gone {
    if left.find(part) is some(at) { _ = left.remove(at) }
  }

  left
}

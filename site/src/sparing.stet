// The planner finds a part for one chore at a time, so it can take off or move a tool that could
// have stayed. This starts from the tools instead, and fits the arms to them.
import ./layout { Build, keeps, with_part }
import ./parts { Part, can_do, parts_of }
import ./places { Place, places_of }
import ./planner { Wish }
import ./robot { is_done }

// `had` is the liked tool in each of the planned robot's hands.
type Search { wish: read Wish, planned: read Build, hands: List<Place>, had: List<Part?> }

// The plans that take off fewer tools than the `planned` robot or leave more in their hands, and
// are no worse in either way. The gentlest come first. They may not be able to support themselves.
pub fn gentler_plans(wish: Wish, before: Build, planned: Build) -> List<Build> {
  claim every plan in result { is_draft_for(plan, wish) }

  hands = places_of(:tool).filter(hand => planned.has(hand))
  search = Search { wish, planned, hands, had: hands.map(hand => wish.liked.get(hand)) }
  search.proposals(before).map(proposal => drafted(proposal, wish))
}

// Like the planner's, it has the fixed parts, and neither adds a battery nor takes one away.
pub spec fn is_draft_for(plan: Build, wish: Wish) -> Bool {
  keeps(plan, wish.fixed) and every bay: Place {
    bay.kind != :battery or wish.fixed.has(bay) or plan.get(bay) == wish.liked.get(bay)
  }
}

fn drafted(proposal: Build, wish: Wish) -> Build {
  claim is_draft_for(result, wish)

  var draft = copy wish.fixed
  for done, place in Place.all {
    invariant every bay: Place {
      bay.kind != :battery
        or wish.fixed.has(bay)
        or draft.get(bay) == if Int(bay) < done { wish.liked.get(bay) } else { none }
    }

    if draft.has(place) or place != place.lead() or place == :base { continue }
    part = if place.kind == :battery { wish.liked.get(place) } else { proposal.get(place) }
    draft[place] = part else continue
  }

  draft
}

fn Search.proposals(self, before: Build) -> List<Build> {
  planned_tools = @tools_in(@planned)
  (lost, upset) = (@lost(planned_tools), @upset(planned_tools))
  if upset == 0 { return [] }

  // A chore is done by the tool that the planner chose for it, or by one that did it before.
  workers = before.values().filter(part => part.kind() == :tool and @is_worker(part))
  spare = planned_tools + lost
  handiwork = @wish.chores.filter(
    chore => @planned.all((place, part) => place.kind == :tool or not can_do(part, chore))
  )
  @deals([], spare + without(workers, spare), upset)
    .filter(tools => handiwork.all(chore => tools.any(tool => can_do(tool, chore))))
    .filter(tools => {
      still_lost = @lost(tools)
      without(still_lost, lost).is_empty()
        and (still_lost.size < lost.size or @upset(tools) < upset)
    })
    .flat_map(tools => @with_arms(tools))
    .flat_map(build => @with_chores_done(build))
    .map(build => (@rank(build), build))
    .sorted_by(((rank, _)) => rank)
    .map(((_, build)) => build)
}

fn Search.is_worker(self, part: Part) -> Bool { @wish.chores.any(chore => can_do(part, chore)) }

fn Search.tools_in(self, build: Build) -> List<Part> { @hands.map(hand => build[hand]) }

// The liked tools that are in none of the hands.
fn Search.lost(self, tools: [Part]) -> List<Part> { without(@had.filter_map(tool => tool), tools) }

// How many hands no longer have their liked tool.
fn Search.upset(self, tools: [Part]) -> Int {
  var count = 0
  for i, tool in tools {
    if @had[i] is some(liked) and liked != tool { count += 1 }
  }

  count
}

// Takes one part away for each of the `gone`.
fn without(parts: [Part], gone: [Part]) -> List<Part> {
  var left: List<Part> = parts
  for part in gone {
    if left.find(part) is some(at) { _ = left.remove(at) }
  }

  left
}

// Each way to fill the hands after the `dealt` ones with `spare` tools.
fn Search.deals(self, dealt: [Part], spare: [Part], most_upset: Int) -> List<List<Part>> {
  if @upset(dealt) > most_upset { return [] }
  hand = @hands.get(dealt.size) else return [dealt]
  Set.of(spare)
    .keys()
    .filter(tool => (@wish.fixed.get(hand) else tool) == tool)
    .flat_map(tool => @deals(dealt + [tool], without(spare, [tool]), most_upset))
}

// An arm stays if it fits its tool. Otherwise each that does is tried, but for one that's meant for
// a chore that isn't ticked. The waist is put back, since it may have been doing an arm's work.
fn Search.with_arms(self, tools: [Part]) -> List<Build> {
  waist = @wish.liked.get(:waist) else @planned[:waist]
  var builds: List<Build> = [with_part(copy @planned, :waist, waist)]
  for i, arm in places_of(:arm)[..tools.size] {
    kept = if @wish.fixed.has(arm) { @wish.fixed.get(arm) } else { @wish.liked.get(arm) }
    fitting = parts_of(:arm).filter(part => part.wrist() == tools[i].wrist())
    choices = if @wish.fixed.has(arm) or fitting.any(part => part == kept) {
      fitting.filter(part => part == kept)
    } else {
      fitting.filter(part => part.chores().is_empty() or @is_worker(part))
    }

    builds = builds
      .map(build => with_part(copy build, @hands[i], tools[i]))
      .flat_map(build => choices.map(part => with_part(copy build, arm, part)))
  }

  builds
}

// If the arms have left a chore undone, these are the ways for an arm or the waist to take it on.
fn Search.with_chores_done(self, build: Build) -> List<Build> {
  undone = @wish.chores.filter(chore => not is_done(build, chore))
  if undone.is_empty() { return [build] }

  var builds = List<Build>()
  for place, was in build {
    if place.kind is not :arm | :waist or @wish.fixed.has(place) { continue }
    for part in parts_of(place.kind) {
      if part.wrist() == was.wrist() and undone.all(chore => can_do(part, chore)) {
        builds.push(with_part(copy build, place, part))
      }
    }
  }

  builds
}

// After the tools, it's best to change few other parts, to add no second part for a chore, and to
// match the parts that are there.
fn Search.rank(self, build: Build) -> (Int, Int, Int, Int, Int) {
  tools = @tools_in(build)
  familiar = @wish.liked.values() + @planned.values()
  (
    @lost(tools).size,
    @upset(tools),
    build.count((place, part) => @wish.liked.get(place) != part),
    build.count((_, part) => @is_worker(part)),
    build.count((_, part) => not familiar.has(part)),
  )
}

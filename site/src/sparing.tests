// Holds ticks, unticks and swaps against a slow model, which looks for a robot that would have left
// more tools in their hands. It uses nothing of sparing.stet.
import random
import ./chores { Chore }
import ./design { Design }
import ./helpers { changed, linked, works }
import ./layout { Build }
import ./parts { Part, can_do, parts_of }
import ./places { Place, places_of }
import ./random_robots { fiddled }
import ./robot
import ./sample_robots { busy_link, mittens_link }

// `asked` are the parts that were swapped in, and `dismissed` the places whose parts were swapped
// out, or were there only for a chore that was unticked.
data Change { before: Design, after: Design, asked: Build = Map(), dismissed: List<Place> = [] }

fn Change.hands(self) -> List<Place> {
  places_of(:tool).filter(hand => @after.robot.build.has(hand))
}

fn Change.was(self, place: Place) -> Part? {
  if @dismissed.has(place) { none } else { @before.robot.build.get(place) }
}

fn Change.demanded(self, place: Place) -> Part? {
  if @before.is_locked(place) { @before.robot.build.get(place) } else { @asked.get(place) }
}

fn Change.upsets(self, build: Build) -> Int {
  @hands().count(hand => @was(hand) is some(tool) and build[hand] != tool)
}

// The `spare` tools in each order, for the hands from the `at`th on.
fn Change.deals(self, build: Build, spare: List<Part>, at: Int) -> List<Build> {
  hand = @hands().get(at) else return [build]
  var found = List<Build>()
  for i, tool in spare {
    if spare.find(tool) != i or (@demanded(hand) else tool) != tool { continue }
    found += @deals(changed(copy build, [(hand, tool)]), spare[..i] + spare[i + 1..], at + 1)
  }

  found
}

// What could be in an arm's place or the waist's: the part that was there if it still fits, or one
// that reaches high shelves.
fn Change.options(self, build: Build, place: Place) -> List<Part> {
  wrist = if place == :waist { none } else { build[@hands()[place.number - 1]].wrist() }
  fitting = parts_of(place.kind).filter(part => part.wrist() == wrist)
  if @demanded(place) is some(part) { return fitting.filter(other => other == part) }

  still_fits = @was(place) is some(part) and fitting.has(part)
  fitting.filter(
    part => @was(place) == part
      or if can_do(part, :shelves) { @after.robot.chores.has(:shelves) } else { not still_fits }
  )
}

// A part that still fits is no more changed for its weight than to save power. So it only gives way
// if the shelves would be out of reach otherwise.
fn Change.has_needless_change(self, build: Build) -> Bool {
  build.any((place, part) => {
    can_do(part, :shelves)
      and @demanded(place) is none
      and @was(place) is some(was)
      and was != part
      and was.wrist() == part.wrist()
      and robot.is_done(changed(copy build, [(place, was)]), :shelves)
  })
}

// It works on the old base or the new one, with some Tin batteries and no more jars.
fn Change.can_work(self, build: Build) -> Bool {
  for model in [@after.robot.build, @before.robot.build] {
    if (@demanded(:base) else model[:base]) != model[:base] { continue }
    var bare = copy build
    bare.retain((place, _) => place.kind is not :wheel | :battery)
    bare[Place.base] = model[:base]
    for wheel in places_of(:wheel)[..model[:base].axles()] { bare[wheel] = build[:wheel_1] }

    var builds: List<Build> = [bare]
    for bay in places_of(:battery)[..model[:base].bays()] {
      battery = model.get(bay) else Part.tin_cell
      filled = builds.map(other => changed(copy other, [(bay, battery)]))
      builds = if battery == :tin_cell and @demanded(bay) is none {
        builds + filled
      } else {
        filled
      }
    }

    if builds.any(other => works(other, @after.robot.chores)) { return true }
  }

  false
}

// A rival has no tool that's on neither robot, and loses none that the new robot has kept.
fn Change.find_rival(self) -> Build? {
  (after, hands) = (@after.robot.build, @hands())
  if @upsets(after) == 0 { return none }

  (had, has) = (hands.filter_map(hand => @was(hand)), hands.map(hand => after[hand]))
  counts = parts_of(:tool).map(tool => (tool, had.count(t => t == tool), has.count(t => t == tool)))
  spare = counts.flat_map(((tool, was, now)) => List.filled(max(was, now), tool))
  for deal in @deals(after, spare, 0) {
    is_gentler = @upsets(deal) < @upsets(after)
      and counts.all(((tool, was, now)) => hands.count(hand => deal[hand] == tool) >= min(was, now))
    if not is_gentler { continue }

    var rivals: List<Build> = [deal]
    for place in places_of(:arm)[..hands.size] + [Place.waist] {
      options = @options(deal, place)
      rivals = rivals.flat_map(rival => options.map(part => changed(copy rival, [(place, part)])))
    }

    for rival in rivals {
      is_able = @after.robot.chores.all(chore => robot.is_done(rival, chore))
      if is_able and not @has_needless_change(rival) and @can_work(rival) { return rival }
    }
  }

  none
}

fn changes_to(before: Design, seed: Int) -> List<Change> {
  var found = List<Change>(), rng = random.new(seed)
  build = before.robot.build
  for chore in Chore.all {
    if before.robot.chores.has(chore) {
      after = before.without_chore(chore, seed)
      dismissed = build.keys().filter(place => {
        build[place].chores().filter(job => before.robot.chores.has(job)) == [chore]
      })

      found.push(Change { before, after, dismissed })
    } else {
      found.push(Change { before, after: before.with_chore(chore, seed) catch _ { continue } })
    }
  }

  for place in build.keys()
      .filter(place => place.kind is :waist | :body | :arm | :tool | :head | :hat) {
    for part in rng.sample(parts_of(place.kind), 4) {
      after = before.swapped(place, part) catch _ { continue }
      found.push(Change {
        before,
        after,
        asked: changed(Map(), [(place, part)]),
        dismissed: [place],
      })
    }
  }

  found
}

test "no tool comes off or changes hands if the robot would work as well with it left alone" (
  seed: u32,
) {
  set_time_limit(120s)
  for offset in 0..4 {
    for change in changes_to(fiddled(Int(seed) * 4 + offset), seed) {
      after = change.after.robot.build
      expect limbs(after) == limbs(change.find_rival() else after)
    }
  }
}

fn limbs(build: Build) -> List<Part> {
  Place.all
    .filter(place => place.kind is :waist | :arm | :tool)
    .filter_map(place => build.get(place))
}

// It can't stand with a second Girder arm and a magnet.
test "unticking takes off a Long-reach arm where only a light one can take its place" {
  design = linked(
    "mint.shelves.base-saucer-locked.wheel_1-track.wheel_2-track.bay_1-lightning_jar.bay_2-potato.waist-bellows.body-egg.arm_1-long_arm.arm_2-girder_arm.hand_1-glove.hand_2-magnet.head-spyglass.hat-bowler"
  )
  expect design.without_chore(:shelves, 0).robot.build
    == changed(design.robot.build, [(:arm_1, :twig_arm)])
}

test "when the body shrinks, a tool from a hand that goes takes the one that's free" {
  design = linked(mittens_link.replace("hand_1-whisk.hand_2-glove", "hand_1-pincer.hand_2-whisk"))
  after = design.without_chore(:pancakes, each(0..4)).robot.build
  expect after[:hand_1] == :pincer and after[:hand_2] == :dish_brush and not after.has(:hand_3)
}

test "a tool that gives way to one that has to move takes its hand, if it fits there" {
  design = linked(
    busy_link
      .replace("hand_1-pincer", "hand_1-storybook")
      .replace(".dog", "")
      .replace("ball_flinger", "maraca")
  )
  after = design.swapped(:arm_3, :noodle_arm).robot.build
  expect places_of(:tool)[..4].map(hand => after[hand])
    == [Part.storybook, :dish_brush, :maraca, :hamper]
}

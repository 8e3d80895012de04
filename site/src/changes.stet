// Tells how one robot differs from the one before it.
import ./design { Design, takes_arm_along }
import ./layout { Build, with_part }
import ./parts { Part }
import ./places { Place, places_of }
import ./robot { Robot, is_done }
import ./wording { listed }

// The parts that `after` has more of than `before`. The base is left out, and a set of wheels
// counts once, since a base that grows always brings another wheel.
pub fn gained(before: Build, after: Build) -> List<Text> {
  Part.all.filter_map(part => match tally(after, part) - tally(before, part) {
    1 => some("{part.label}")
    more if more > 1 => some("{more} × {part.label}")
    else => none
  })
}

fn tally(build: Build, part: Part) -> Int {
  build.count((place, other) => other == part and place != :base and place == place.lead())
}

pub fn describe(before: Build, after: Build) -> Text {
  sentences = sentences_for(before, after) + say_where(after, hands_moved_to(before, after))
  if sentences.is_empty() { "It has the same parts as before." } else { sentences.join(" ") }
}

pub fn describe_swap(before: Build, after: Robot, place: Place) -> Text {
  (some(was), some(now)) =
    (before.get(place), after.build.get(place)) else return describe(before, after.build)

  // This differs from the new robot by just what the swap brought.
  bare = with_part(before, place, now)
  var sentences = sentences_for(bare, after.build)
  sentences.insert(0, "Swapped the {was.label} for the {now.label}.")
  sentences += say_where(after.build, hands_moved_to(before, after.build))

  // Without this, it would be a puzzle why a tool that was swapped out comes back on another hand.
  // It isn't said of wheels, which never come back.
  rescued = was.chores().filter(chore => after.chores.has(chore) and not is_done(bare, chore))
  if place.kind != :wheel and not rescued.is_empty() {
    sentences.push("That way it still {wording.doings(rescued)}.")
  }

  sentences.join(" ")
}

pub fn describe_move(before: Build, after: Build, from: Place, to: Place) -> Text {
  var sentences = say_where(after, [to, from])
  if takes_arm_along(before, from, to) {
    sentences.push("Their pegs are different shapes, so their arms traded places too.")
  }

  (sentences + sentences_for(before, after)).join(" ")
}

// Regrow starts without the unlocked batteries, so it has added each jar that isn't locked.
pub fn describe_regrown(design: Design) -> Text {
  kept = if design.locks.is_empty() { "" } else { ", with your locked parts" }
  var text = "Here's a new robot for the same chores{kept}."
  jars =
    design.robot.build.count((bay, part) => part == :lightning_jar and not design.is_locked(bay))
  if jars > 0 {
    text.add(" It needed {jars.with_noun("Lightning jar", "Lightning jars")}.")
  }

  text
}

// The hands that have gained a tool which another has lost, in the order of those others.
fn hands_moved_to(before: Build, after: Build) -> List<Place> {
  changed = places_of(:tool).filter(hand => before.get(hand) != after.get(hand))
  Set.of(
    changed.flat_map(
      from => changed.filter(to => after.has(to) and after.get(to) == before.get(from))
    )
  ).keys()
}

// A sentence that says which tool is in each of the hands, or nothing if there are none.
fn say_where(build: Build, hands: [Place]) -> List<Text> {
  [first, ..] = hands else return []
  others = hands[1..].map(hand => ", and the {build[hand].label} is in the {hand.label}")
  ["The {build[first].label} is in the {first.label} now{others.join("")}."]
}

fn sentences_for(before: Build, after: Build) -> List<Text> {
  var sentences = List<Text>()
  (added, removed) = (gained(before, after), gained(after, before))
  if not added.is_empty() { sentences.push("Added: {listed(added)}.") }
  if not removed.is_empty() { sentences.push("Taken off: {listed(removed)}.") }
  if before.get(:base) is some(was) and after.get(:base) is some(now) and was != now {
    sentences.push(
      "It stands on a {if now.width > was.width { "bigger" } else { "smaller" }} base now."
    )
  }

  sentences
}

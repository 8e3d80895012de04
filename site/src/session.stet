// One visit to the workshop: the robot, its earlier versions and the latest news. The page's
// handlers change these only through the methods here.
import extra/undo { History }
import ./art/paint { Paint }
import ./changes
import ./character { Character }
import ./chores { Chore }
import ./design { Design, Refusal }
import ./parts { Part }
import ./places { Place }
import ./refusals

pub data News { text: Text, is_refusal: Bool = false }

// `openings` counts the kept robots that had been opened by then. So it differs on the two sides of
// just those steps that opened one.
data Version { character: Character, openings: Int }

pub type Session {
  pub readonly design: Design,
  pub readonly paint: Paint,
  pub readonly given_name: Text,
  pub readonly news: News,
  openings: Int,
  history: History<Version>,
}
  // There's room for a step to undo.
  claim @history.max_steps >= 1

  // A refusal changes nothing but the news, so it isn't a step to undo either.
  claim every pub method {
    if @news.is_refusal {
      identical(@design, old @design) and identical(@history, old @history)
    }
  }

  // Undo brings back the robot that was there before a change, with its chores and its locks.
  claim every pub method except [undo, redo] {
    (identical(@design, old @design) and identical(@history, old @history))
      or (@can_undo() and identical(@undone().design, old @design))
  }

  // After any other change, Undo leaves the name and the paint alone.
  claim every pub method except [undo, redo, open] {
    identical(@history, old @history) or @undone().openings == @openings
  }

pub fn Session.new(take first: Character, take news: News) -> Session {
  claim identical(result.character(), first)

  Character { design, paint, given_name } = take first
  Session { design, paint, given_name, news, openings: 0, history: History<Version>.new() }
}

pub fn Session.character(self) -> Character {
  Character { design: @design, paint: @paint, given_name: @given_name }
}

pub fn Session.can_undo(self) -> Bool { @history.can_undo() }

pub fn Session.can_redo(self) -> Bool { @history.can_redo() }

pub fn Session.set_chore(edit self, chore: Chore, is_wanted: Bool, seed: Int) {
  spec before = old @design
  claim design.respects_locks(@design, old @design)
  claim is_wanted or not @news.is_refusal
  claim @news.is_refusal or every other: Chore {
    @design.robot.chores.has(other)
      == if other == chore { is_wanted } else { old @design.robot.chores.has(other) }
  }

  // The page shows the very robot that ticking gives, or else the reason for its refusal.
  claim if is_wanted and before.with_chore(chore, seed) returns after {
    identical(@design, after) and not @news.is_refusal
  }

  claim if is_wanted and before.with_chore(chore, seed) fails refusal {
    @news.is_refusal and @news.text.ends_with(refusals.explain(refusal, before))
  }

  next = if is_wanted {
    @design.with_chore(chore, seed) catch refusal {
      return @refuse("“{chore.label}” can't be added.", refusal)
    }
  } else {
    @design.without_chore(chore, seed)
  }

  @accept(next, changes.describe(@design.robot.build, next.robot.build))
}

pub fn Session.regrow(edit self, seed: Int) {
  claim design.respects_locks(@design, old @design)
    and @design.robot.chores == old @design.robot.chores
  claim @design == (old @design).regrown(seed)

  // The robot on the page works, so there's never a reason to refuse.
  claim not @news.is_refusal

  // If the robot stays, there's nothing new to undo, and nothing is lost from Redo.
  claim if @design == old @design { identical(@history, old @history) }

  next = @design.regrown(seed)
  if next == @design {
    @news = News { text: "It grew back just the same. Unlock some parts to see something new." }
  } else {
    @accept(next, changes.describe_regrown(next))
  }
}

pub fn Session.swap(edit self, place: Place, part: Part) {
  spec before = old @design
  spec is_new = before.robot.build.get(place) != part

  // The page shows the very robot that the swap gives, or else the reason for its refusal.
  claim if is_new and before.swapped(place, part) returns after {
    identical(@design, after) and not @news.is_refusal
  }

  claim if is_new and before.swapped(place, part) fails refusal {
    @news.is_refusal and @news.text.ends_with(refusals.explain(refusal, before))
  }

  // Pressing the part that's fitted changes nothing but the news.
  claim is_new or (identical(self, Session { ..old self, news: @news }) and not @news.is_refusal)

  if @design.robot.build.get(place) == part {
    @news = News { text: "The {part.label} is on the robot already." }
    return
  }

  next = @design.swapped(place, part) catch refusal {
    return @refuse("The {part.label} can't go on.", refusal)
  }

  @accept(next, changes.describe_swap(@design.robot.build, next.robot, place))
}

// Returns whether the tool moved.
pub fn Session.move_tool(edit self, from: Place, to: Place) -> Bool {
  spec before = old @design
  spec is_new = before.robot.build.get(from) != before.robot.build.get(to)
  claim design.has_the_same_tools(@design.robot.build, before.robot.build)
    and @design.robot.chores == before.robot.chores

  // The page shows the very robot that the move gives, or else the reason for its refusal.
  claim if is_new and before.with_tool_moved(from, to) returns after {
    result and identical(@design, after) and not @news.is_refusal
  }

  claim if is_new and before.with_tool_moved(from, to) fails refusal {
    not result and @news.is_refusal and @news.text.ends_with(refusals.explain(refusal, before))
  }

  claim is_new or not result

  // One Undo brings back the robot exactly. If the tool didn't move, only the news has changed.
  claim if result {
    @can_undo() and identical(@undone().character(), old @character())
  } else {
    identical(self, Session { ..old self, news: @news })
  }

  tool = @design.robot.build[from]
  if @design.robot.build[to] == tool {
    @news = News { text: "Both hands hold a {tool.label}, so there's nothing to move." }
    return false
  }

  next = @design.with_tool_moved(from, to) catch refusal {
    is_arm_locked = refusal is :locked(part) and part.kind() == :arm
    unless = if is_arm_locked { " unless the arms trade places too" } else { "" }
    @refuse("The {tool.label} can't move to the {to.label}{unless}.", refusal)
    return false
  }

  @accept(next, changes.describe_move(@design.robot.build, next.robot.build, from, to))
  true
}

pub fn Session.set_lock(edit self, place: Place, is_locked: Bool) {
  claim identical(@design.robot, old @design.robot)
  claim if @design.robot.build.has(place) { @design.is_locked(place) == is_locked }
  claim every other: Place {
    other == place.lead() or @design.locks.has(other) == old @design.locks.has(other)
  }

  part = @design.robot.build.get(place) else return
  var next = copy @design
  next.set_lock(place, is_locked)
  @accept(
    next,
    if is_locked {
      "The {part.label} is locked, so it stays when you regrow."
    } else {
      "The {part.label} is unlocked."
    },
  )
}

pub fn Session.unlock_all(edit self) {
  claim identical(@design.robot, old @design.robot) and @design.locks.is_empty()

  @accept(Design(@design.robot), "Every part is unlocked.")
}

pub fn Session.announce(edit self, take news: News) { @news = news }

pub fn Session.set_paint(edit self, paint: Paint) { @paint = paint }

pub fn Session.set_name(edit self, given_name: Str) { @given_name = given_name }

pub fn Session.open(edit self, kept: Character) {
  claim identical(@character(), kept) and not @news.is_refusal

  // It's one step, and the robot that was being made isn't lost.
  claim @can_undo() and identical(@undone().character(), old @character())

  @accept(
    kept.design,
    "Here's a copy of {kept.name()} to work on. Undo brings back {@character().name()}.",
  )
  (@paint, @given_name) = (kept.paint, kept.given_name)
  @openings += 1
}

pub fn Session.undo(edit self) {
  claim identical(@character(), (old self).undone().character())
  claim @openings != old @openings or (@paint == old @paint and @given_name == old @given_name)
  claim if old @can_undo() {
    @can_redo() and identical(@redone().character(), old @character())
  }

  if @step_back() { @news = News { text: "That change has been undone." } }
}

pub fn Session.redo(edit self) {
  claim identical(@character(), (old self).redone().character())
  claim @openings != old @openings or (@paint == old @paint and @given_name == old @given_name)
  claim if old @can_redo() {
    @can_undo() and identical(@undone().character(), old @character())
  }

  if @step_forward() { @news = News { text: "That change has been made again." } }
}

fn Session.version(self) -> Version { Version { character: @character(), openings: @openings } }

fn Session.step_back(edit self) -> Bool {
  var version = @version()
  has_moved = @history.undo(edit version)
  @restore(version)
  has_moved
}

fn Session.step_forward(edit self) -> Bool {
  var version = @version()
  has_moved = @history.redo(edit version)
  @restore(version)
  has_moved
}

// The name and the paint come back only across a step that opened a kept robot.
fn Session.restore(edit self, take version: Version) {
  Character { design, paint, given_name } = take version.character
  @design = design
  if version.openings != @openings {
    (@paint, @given_name, @openings) = (paint, given_name, version.openings)
  }
}

fn Session.accept(edit self, take next: Design, text: Str) {
  claim @can_undo() and identical(@undone().version(), old @version())
  claim identical(self, Session { ..old self, design: next, news: @news, history: @history })
    and not @news.is_refusal

  @history.record(@version())
  @news = News { text }
  @design = next
}

fn Session.refuse(edit self, what: Str, refusal: Refusal) {
  @news = News { text: "{what} {refusals.explain(refusal, @design)}", is_refusal: true }
}

// A claim can't make a call that edits, so it asks these what Undo or Redo would bring back.
fn Session.undone(take self) -> Session {
  _ = @step_back()
  self
}

fn Session.redone(take self) -> Session {
  _ = @step_forward()
  self
}

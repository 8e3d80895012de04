// The robot that's on the page, and the things that a customer can do to it.
import router
import extra/undo { History }
import ./art/paint { Paint }
import ./changes
import ./chores { Chore }
import ./design { Design, Refusal }
import ./layout
import ./link { Order }
import ./parts { Part }
import ./parts_list
import ./places { Place }
import ./showroom
import ./wording

pub data News { text: Text, is_refusal: Bool = false }

pub var design = linked_order()?.design else showroom.first_design()
pub var paint = linked_order()?.paint else Paint.mint
pub var given_name = wording.shortened(router.query("name") else "")
pub var news = greeting()

var history = History<Design>.new()

pub live pieces = layout.lay_out(@design.robot.build)
pub live lines = parts_list.list_parts(@pieces)
pub live name = wording.name(@design.robot, @given_name)
pub live can_undo = @history.can_undo()
pub live can_redo = @history.can_redo()

// The address holds the whole robot, so that it can be reloaded, bookmarked or sent to a friend.
pub live address = address_of(link.write(Order { design: @design, paint: @paint }), @given_name)

fn address_of(robot: Str, name: Str) -> Href {
  if name.is_empty() { "?robot={robot}" } else { "?name={name}&robot={robot}" }
}

fn linked_order() -> Order? { try link.read(try router.query("robot")) }

fn greeting() -> News {
  if router.query("robot") is not none and linked_order() is none {
    News {
      text: "That link doesn't hold a robot that works, so here's ours instead.",
      is_refusal: true,
    }
  } else {
    News {
      text: "Tick some chores and watch your robot grow. Click any part to swap it or lock it.",
    }
  }
}

task follow_in_address {
  restart on @address

  router.replace(@address)
}

pub fn set_chore(chore: Chore, is_wanted: Bool) {
  next = if is_wanted {
    @design.with_chore(chore, new_seed()) catch refusal {
      return refuse("“{chore.label}” can't be added.", refusal)
    }
  } else {
    @design.without_chore(chore, new_seed())
  }

  accept(next, changes.describe(@design.robot.build, next.robot.build))
}

pub fn regrow() {
  next = @design.regrown(new_seed()) catch refusal {
    return refuse("That new robot didn't work out.", refusal)
  }

  if next == @design {
    @news = News { text: "It grew back just the same. Unlock some parts to see something new." }
  } else if next.locks.is_empty() {
    accept(next, "Here's a new robot for the same chores.")
  } else {
    accept(next, "Here's a new robot for the same chores, with your locked parts.")
  }
}

pub fn swap(place: Place, part: Part) {
  if @design.robot.build.get(place) == part { return }
  next = @design.swapped(place, part) catch refusal {
    return refuse("The {part.label} can't go on.", refusal)
  }

  accept(next, changes.describe_swap(@design.robot.build, next.robot, place))
}

pub fn set_lock(place: Place, is_locked: Bool) {
  part = @design.robot.build.get(place) else return
  var next = copy @design
  next.set_lock(place, is_locked)
  accept(
    next,
    if is_locked {
      "The {part.label} is locked, so it stays when you regrow."
    } else {
      "The {part.label} is unlocked."
    },
  )
}

pub fn unlock_all() { accept(Design(@design.robot), "Every part is unlocked.") }

pub fn set_paint(next: Paint) { @paint = next }

pub fn set_name(next: Str) { @given_name = next }

pub fn undo() {
  if @history.undo(edit @design) { @news = News { text: "That change has been undone." } }
}

pub fn redo() {
  if @history.redo(edit @design) { @news = News { text: "That change has been made again." } }
}

fn accept(take next: Design, text: Str) {
  @history.record(@design)
  @news = News { text }
  @design = next
}

fn refuse(what: Str, refusal: Refusal) {
  @news = News { text: "{what} {wording.explain(refusal, @design)}", is_refusal: true }
}

fn new_seed() -> Int { Random.below(1_000_000) }

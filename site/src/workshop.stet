// The robot that's on the page, and the things that a customer can do to it.
import router
import ./art/paint { Paint }
import ./character { Character }
import ./chores { Chore }
import ./layout
import ./link { PaintedDesign }
import ./naming
import ./parts { Part }
import ./parts_list
import ./places { Place }
import ./session { News, Session }
import ./showroom

var session = Session(first_character(), greeting())

pub live character = @session.character()
pub live design = @session.design
pub live paint = @session.paint
pub live given_name = @session.given_name
pub live news = @session.news
pub live pieces = layout.lay_out(@design.robot.build)
pub live lines = parts_list.list_parts(@pieces)
pub live name = @character.name()
pub live can_undo = @session.can_undo()
pub live can_redo = @session.can_redo()

// The address holds the whole robot, so that it can be reloaded, bookmarked or sent to a friend.
pub live address =
  address_of(link.write(PaintedDesign { design: @design, paint: @paint }), @given_name)

fn address_of(robot: Str, name: Str) -> Href {
  if name.is_empty() { "?robot={robot}" } else { "?name={name}&robot={robot}" }
}

fn linked_design() -> PaintedDesign? { try link.read(try router.query("robot")) }

fn first_character() -> Character {
  painted = linked_design()
  Character {
    design: painted?.design else showroom.first_design(),
    paint: painted?.paint else Paint.mint,
    given_name: naming.shortened(router.query("name") else ""),
  }
}

fn greeting() -> News {
  if router.query("robot") is not none and linked_design() is none {
    News {
      text: "That link doesn't hold a robot that works, so here's ours instead.",
      is_refusal: true,
    }
  } else {
    News {
      text: "Tick some chores and watch your robot grow. Click any part to swap it or lock it.",
    }
  }
}

// Back and Forward can bring an older address without reloading the page.
task follow_in_address {
  restart on @address, router.arrival

  router.replace(@address)
}

pub fn set_chore(chore: Chore, is_wanted: Bool) { @session.set_chore(chore, is_wanted, new_seed()) }

pub fn regrow() { @session.regrow(new_seed()) }

pub fn swap(place: Place, part: Part) { @session.swap(place, part) }

pub fn move_tool(from: Place, to: Place) -> Bool { @session.move_tool(from, to) }

pub fn set_lock(place: Place, is_locked: Bool) { @session.set_lock(place, is_locked) }

pub fn unlock_all() { @session.unlock_all() }

pub fn undo() { @session.undo() }

pub fn redo() { @session.redo() }

pub fn set_paint(next: Paint) { @session.set_paint(next) }

pub fn set_name(next: Str) { @session.set_name(next) }

pub fn open(kept: Character) { @session.open(kept) }

pub fn announce(next: News) { @session.announce(next) }

fn new_seed() -> Int { Random.below(1_000_000) }

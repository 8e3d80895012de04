// What the workshop says about a change to My catalog.
import ./character
import ./my_catalog { Change, Refusal, Taken, capacity }

pub fn describe(change: Change) -> Text {
  match change {
    :keep(robot) => "{robot.name()} has joined your catalog!"
    :replace(entry, robot) => if my_catalog.holds_twin(entry, robot) {
      "That card has this very robot already."
    } else {
      "You replaced {name_on(entry)} with the robot on the page."
    }
    :move(entry, way) => "You moved {name_on(entry)} one place {way.name}."
    :remove(entry) => "You removed {name_on(entry)} from your catalog."
    :put_back(entry) => "You put {name_on(entry)} back in your catalog."
  }
}

pub fn describe_taken(taken: Taken) -> Text {
  "You {if taken.was_replaced { "replaced" } else { "removed" }} {name_on(taken.entry)}."
}

pub fn describe_double_tap(taken: Taken) -> Text {
  "{describe_taken(taken)} A double tap counts only once, so wait a moment if you meant to tap again."
}

pub fn explain(refusal: Refusal) -> Text {
  match refusal {
    :twin => "This very robot is in your catalog already. Change a part, its paint or its name."
    :full => "Your catalog is full, with {capacity} robots. Remove one, or replace one with this."
    :at_end(:earlier) => "That robot is first already."
    :at_end(:later) => "That robot is last already."
    :stale => "That card was changed in another tab. Here's your catalog as it is now."
    :unsaved => "This browser couldn't save your catalog, so it's as it was. Its storage may be full or turned off."
  }
}

pub fn name_on(entry: Str) -> Text { character.read(entry)?.name() else "the mystery robot" }

// Which page of the order form is open, and which part has been picked for swapping.
import ./places { Place }
import ./workshop

pub table Panel | label: Str {
  chores        | "Chores"
  parts         | "Parts"
  finish        | "Paint"
}

pub var panel = Panel.chores
var picked = Place.head

// The picked part may have come off since, but there's always a body.
pub live place = if workshop.design.robot.build.has(@picked) { @picked } else { Place.body }

pub fn is_selected(other: Place) -> Bool { @panel == :parts and other.lead() == @place }

pub fn open(next: Panel) { @panel = next }

pub fn pick(next: Place) {
  @picked = next.lead()
  @panel = :parts

  // On a phone, the form may be a long way from the part that was picked.
  Window.scroll_into_view("part-picker")
}

// Which page of the order form is open, and which part has been picked for swapping.
import page
import ./parts { parts_of }
import ./places { Place }
import ./workshop

pub table Panel | label: Str {
  chores        | "Chores"
  parts         | "Parts"
  paint         | "Paint"
}

pub var panel = Panel.chores
var picked = Place.head

// The picked part may have come off since, but there's always a body.
pub live place = if workshop.design.robot.build.has(@picked) { @picked } else { Place.body }

// Otherwise the form would jump back to that part if it came on again.
task forget_lost_part {
  restart on @place

  @picked = @place
}

pub fn is_selected(other: Place) -> Bool { @panel == :parts and other.lead() == @place }

pub fn open(next: Panel) { @panel = next }

pub fn pick(next: Place) {
  @picked = next.lead()
  @panel = :parts

  // On a phone, the form may be a long way from the part that was picked.
  Window.scroll_into_view("part-picker")
  show_with_robot("offer-{parts_of(next.kind)[0].name}")
}

// The tool stays picked in its new hand. Returns whether it moved.
pub fn move_tool(to: Place) -> Bool {
  has_moved = workshop.move_tool(@place, to)
  if has_moved { @picked = to }
  has_moved
}

// Scrolls until the button with this id and a picture of the whole robot are both in the window.
// That's the portrait, unless the customer is watching the exploded view.
pub action show_with_robot(id: Text) {
  restart if running

  was_watching = is_exploded_view_in_sight()

  // A swap's message may make the message bar taller.
  await next_draw()
  if not (was_watching and is_exploded_view_in_sight()) {
    // A click on the exploded view has given it the keyboard, and it may now be scrolled away.
    if page.exists(".exploded :focus") { Window.focus("portrait") }
    Window.scroll_into_view("portrait")
  }

  Window.scroll_into_view(id)
}

// A drawing that has been zoomed in on is taller than its frame.
fn is_exploded_view_in_sight() -> Bool {
  drawing = page.rect(".exploded .art") else return false
  frame = page.rect(".exploded .picture") else return false
  bench = page.rect(".bench") else return false
  (_, window_height) = Window.size()
  drawing.height <= frame.height
    and 0.0 <= frame.y <= F64(window_height) - frame.height
    and not frame.overlaps(bench)
}

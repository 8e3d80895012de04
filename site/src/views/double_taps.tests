// Two presses on one spot of the window, whatever the first has brought under the finger.
import test_tabs { BrowserTab, css, open_blank_tab, wait }
import ../character { Character }
import ../helpers { pip }
import ../page_helpers { card_names, line_for }
import ../saving

with test_tabs

const names: List<Text> = ["Ann", "Bob", "Cat", "Dot", "Eve", "Fay"]

data Device { width: Int, height: Int, has_touch: Bool }

const phone = Device { width: 390, height: 800, has_touch: true }
const tablet = Device { width: 820, height: 1180, has_touch: true }
const laptop = Device { width: 1366, height: 768, has_touch: false }

// `spot` is where in the window the latest press was.
data Visitor { tab: BrowserTab, has_touch: Bool, spot: (F64, F64) = (0.0, 0.0) }

// Pip is kept under each of the names, and Benny is on the page.
fn with_six_kept(device: Device) -> Visitor {
  tab = open_blank_tab()
  if device.has_touch { tab.add_touch_screen() }
  tab.resize(device.width, device.height)
  tab.set_frame_rate(4)
  tab.visit("/")
  lines = names.map(given_name => line_for(Character { ..pip(), given_name }))
  tab.store(:unsent, saving.key, lines.join("\n"))
  Visitor { tab, has_touch: device.has_touch }
}

fn Visitor.press(edit self, button: Str) {
  @tab.hover(button)
  box = @tab.bounding_box(button)
  @spot = (box.x + box.width / 2.0, box.y + box.height / 2.0)
  @press_again()
}

fn Visitor.press_again(self) {
  page = @tab.bounding_box(css("body"))
  (x, y) = (@spot.0 - page.x, @spot.1 - page.y)
  if @has_touch {
    @tab.finger_down(css("body"), x, y)
    @tab.finger_up()
  } else {
    @tab.point_at(css("body"), x, y)
    @tab.pointer_down()
    @tab.pointer_up()
  }
}

test "a slow double tap on Remove takes one robot, and one more press takes another" {
  set_time_limit(120s)
  var visitor = with_six_kept(each(phone, tablet, laptop))
  visitor.press("Remove Ann")
  wait(5s)
  visitor.press("Remove Cat")
  wait(each(450ms, 700ms, 2s))
  visitor.press_again()
  expect card_names(visitor.tab) == ["Bob", "Dot", "Eve", "Fay"]
  expect visitor.tab.is_visible("You removed Cat.")

  // On the phone, scrolling to Fay's Remove brings it to the very spot where Cat's was.
  wait(600ms)
  visitor.press("Remove Fay")
  expect card_names(visitor.tab) == ["Bob", "Dot", "Eve"]
}

// Tells the second half of a double tap from a press that's meant. The first half may have brought
// another button under the finger, and Stet only allows for that for half a second.
import page

// A child's taps can be two seconds apart, and a tap only counts once the finger has lifted.
const longest_pause_ms = 2500.0

// A finger doesn't come down on quite the same pixel.
const widest_slip = 48.0

// `page_top` is where the page was once it had answered the tap, and is none until then.
data Tap { x: F64, y: F64, time_ms: F64, page_top: F64? = none }

var latest: Tap? = none

pub action note(press: PointerEvent) {
  restart if running

  // A key has no spot.
  if press.click_count == 0 {
    @latest = none
    return
  }

  tap = Tap { x: press.client_x, y: press.client_y, time_ms: press.time_stamp }
  @latest = tap
  await next_draw()
  _ = await Window.next_frame()
  @latest = Tap { ..tap, page_top: page_top() }
}

// Someone who has scrolled since the latest tap has gone to another spot of the page.
pub fn is_repeat(press: PointerEvent) -> Bool {
  tap = @latest else return false
  has_scrolled = tap.page_top is some(was) and page_top() is some(now) and not is_near(was, now)
  press.click_count > 0
    and press.time_stamp - tap.time_ms <= longest_pause_ms
    and is_near(press.client_x, tap.x)
    and is_near(press.client_y, tap.y)
    and not has_scrolled
}

fn page_top() -> F64? { page.rect("#masthead")?.y }

fn is_near(one: F64, other: F64) -> Bool { (one - other).abs() <= widest_slip }

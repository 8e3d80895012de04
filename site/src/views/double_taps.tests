// Two presses on one spot of the window, whatever the first has brought under the finger.
import random
import test_tabs { BoundingBox, BrowserTab, css, open_blank_tab, wait }
import ../catalog_news
import ../character { Character }
import ../my_catalog
import ../page_helpers { card_names, line_for, news }
import ../sample_robots { pip }
import ../saving
import ../screen_helpers { scroll_page }

with test_tabs

const names: List<Text> = ["Ann", "Bob", "Cat", "Dot", "Eve", "Fay"]

data Device { width: Int, height: Int, has_touch: Bool }

const phone = Device { width: 390, height: 800, has_touch: true }
const tablet = Device { width: 820, height: 1180, has_touch: true }
const laptop = Device { width: 1366, height: 768, has_touch: false }

// `spot` is where in the window the latest press was.
data Visitor { tab: BrowserTab, device: Device, spot: (F64, F64) = (0.0, 0.0) }

// Pip is kept under each of the names, and Benny is on the page.
fn with_six_kept(device: Device) -> Visitor {
  tab = open_blank_tab()
  if device.has_touch { tab.add_touch_screen() }
  tab.resize(device.width, device.height)
  tab.set_frame_rate(4)
  tab.visit("/")
  lines = names.map(given_name => line_for(Character { ..pip(), given_name }))
  tab.store(:unsent, saving.key, lines.join("\n"))
  Visitor { tab, device }
}

fn Visitor.press(edit self, button: Str) {
  @tab.hover(button)
  box = @tab.bounding_box(button)
  @spot = (box.x + box.width / 2.0, box.y + box.height / 2.0)
  @press_again()
}

// A finger that slips stays on the screen.
fn Visitor.press_again(self) {
  page = @tab.bounding_box(css("body"))
  (x, y) = (@spot.0 - page.x, @spot.1.clamp(1.0, F64(@device.height - 1)) - page.y)
  if @device.has_touch {
    @tab.finger_down(css("body"), x, y)
    @tab.finger_up()
  } else {
    @tab.point_at(css("body"), x, y)
    @tab.pointer_down()
    @tab.pointer_up()
  }
}

test "a slow double tap on Remove takes one robot, and one more press takes another" {
  set_time_limit(120s)
  var visitor = with_six_kept(each(phone, tablet, laptop))
  visitor.press("Remove Ann")
  wait(5s)
  visitor.press("Remove Cat")
  wait(each(450ms, 700ms, 2s))
  visitor.press_again()
  expect card_names(visitor.tab) == ["Bob", "Dot", "Eve", "Fay"]
  expect visitor.tab.is_visible("You removed Cat.")

  // On the phone, scrolling to Fay's Remove brings it to the very spot where Cat's was.
  wait(600ms)
  visitor.press("Remove Fay")
  expect card_names(visitor.tab) == ["Bob", "Dot", "Eve"]
}

// The robots that have a card, and the one that can be put back.
fn within_reach(tab: BrowserTab) -> List<Text> {
  catalog = my_catalog.read(tab.stored(:unsent, saving.key) else "")
  entries = if catalog.taken is some(taken) {
    catalog.entries + [taken.entry]
  } else {
    catalog.entries
  }

  entries.map(catalog_news.name_on)
}

test "more taps on a spot never cost a robot that the first one left within reach" {
  set_time_limit(240s)
  var visitor = with_six_kept(each(phone, tablet, laptop))
  (tab, earlier) = (visitor.tab, each("Remove Ann", "Replace Bob", "Remove Fay"))
  tab.click(earlier)
  saved = tab.stored(:unsent, saving.key)
  tab.click("Regrow")

  var rng = random.new(earlier.size)
  for name in ["Cat", "Dot", "Eve"] {
    for verb in ["Remove", "Replace"] {
      tab.store(:unsent, saving.key, saved)
      wait(5s)
      visitor.press("{verb} {name}")
      (spot, robots) = (visitor.spot, within_reach(tab))
      expect robots.size == card_names(tab).size + 1

      // A finger doesn't come down on quite the same pixel. "Put it back" may take a replacement
      // out.
      for _ in 0..2 {
        wait(Duration.from_ms(600 + rng.below(1401)))
        visitor.spot = (spot.0 + F64(rng.below(45) - 22), spot.1 + F64(rng.below(45) - 22))
        visitor.press_again()
        lost = robots.filter(robot => names.has(robot) and not within_reach(tab).has(robot))
        expect (verb, name, lost) == (verb, name, [])
      }
    }
  }
}

// Any change to the catalog would end the offer, and a pick scrolls the page under the finger.
test "a double tap on a part doesn't go on to keep a robot, and lose the one that was removed" {
  var visitor = with_six_kept(Device { ..tablet, height: 800 })
  tab = visitor.tab
  tab.click("Remove Ann")
  hat = css(".exploded [data-place=hat]")
  tab.click("Change hat")
  keep = tab.bounding_box("Keep this robot")
  for _ in 0..2 {
    box = tab.bounding_box(hat)
    scroll_page(tab, box.y + box.height / 2.0 - keep.y - keep.height / 2.0)
  }

  wait(5s)
  visitor.press(hat)
  wait(1s)
  expect tab.bounding_box("Keep this robot")
    .overlaps(BoundingBox { x: visitor.spot.0, y: visitor.spot.1, width: 1.0, height: 1.0 })
  visitor.press_again()
  expect within_reach(tab).has("Ann")
}

test "a press on the same spot is told why it didn't count, and counts after a pause" {
  var visitor = with_six_kept(laptop)
  visitor.tab.click("Remove Ann")
  visitor.press("Remove Cat")
  wait(1s)
  visitor.press_again()
  expect news(visitor.tab)
    == "You removed Cat. A double tap counts only once, so wait a moment if you meant to tap again."

  wait(3s)
  visitor.press_again()
  expect card_names(visitor.tab) == ["Bob", "Eve", "Fay"]
}

test "the keyboard can remove one robot right after another" {
  tab = with_six_kept(laptop).tab
  for name in ["Ann", "Cat", "Dot"] { tab.press_in("Remove {name}", "enter") }
  expect card_names(tab) == ["Bob", "Eve", "Fay"]
}

import random
import test_tabs { BoundingBox, BrowserTab, css, open_blank_tab, open_tab, wait }
import ./page_helpers {
  drawn, heights, inset, is_inside, scroll_page, swap_in, tick_every_chore, widths,
}
import ./sample_robots { giant_link, mittens_link, pip_link }

with test_tabs

// A tab that knows its size. Nothing in it glides, so it can be measured at once.
data Screen { tab: BrowserTab, window: BoundingBox }

fn screen_of(tab: BrowserTab, width: Int, height: Int) -> Screen {
  tab.set_reduced_motion(true)
  tab.resize(width, height)
  Screen { tab, window: BoundingBox { x: 0.0, y: 0.0, width: F64(width), height: F64(height) } }
}

// Whether every match is in the window, clear of the message bar, and inside all of `frames`.
fn Screen.shows(self, selector: Str, frames: Str) -> Bool {
  edges = @tab.bounding_boxes(css(frames)) + [@window]
  bench = @tab.bounding_box(css(".bench"))
  @tab.bounding_boxes(css(selector))
    .map(inset)
    .all(box => edges.all(frame => is_inside(box, frame)) and not box.overlaps(bench))
}

fn Screen.shows_robot(self) -> Bool {
  @shows(".portrait .piece", ".portrait .picture")
    or @shows(".exploded .piece", ".exploded .picture")
}

fn Screen.shows_in_form(self, selector: Str) -> Bool {
  portrait = @tab.bounding_box(css(".portrait .picture"))
  @shows(selector, ".order")
    and not @tab.bounding_boxes(css(selector)).any(box => inset(box).overlaps(portrait))
}

fn Screen.shows_choices(self, selector: Str) -> Bool {
  @shows_in_form(selector) and @shows(selector, ".offers")
}

const first_row = ".offers .tile:nth-child(-n + 2)"

// Tries to put the picture just under the message bar, or else at the top of the window.
fn Screen.can_scroll_to(self, picture: Str) -> Bool {
  for _ in 0..2 {
    bench = @tab.bounding_box(css(".bench"))
    top = if bench.y < @window.height / 2.0 { bench.y + bench.height } else { 0.0 }
    scroll_page(@tab, @tab.bounding_box(css(picture)).y - top - 2.0)
  }

  @shows(picture, ".whole-page")
}

test "a hat that's picked in the list is tried on in sight of the whole robot" {
  (width, height) = each((1366, 768), (1024, 768), (390, 800))
  tab = open_tab("/")
  screen = screen_of(tab, width, height)
  tab.click("Change hat")
  expect screen.shows_robot() and screen.shows_choices(first_row)

  swap_in(tab, :party_hat)
  expect screen.shows_robot() and drawn(tab, ".portrait").has(:party_hat)
  expect tab.texts(css(".totals")) == ["14 pieces · 22.2 kg · 90 buttons"]
}

test "a phone held sideways has room for each picture, and for the robot beside its heads" {
  tab = open_tab("/")
  screen = screen_of(tab, 844, 390)
  expect screen.can_scroll_to(".portrait .picture") and screen.can_scroll_to(".exploded .picture")
  tab.click("Change head")
  expect screen.shows_robot() and screen.shows_choices(first_row)
}

// Presses a choice, whether or not it can go on. Its message may make the message bar taller.
fn Screen.try_on(self, index: Int) {
  tile = ".offers .tile:nth-child({index % @tab.count(css(".offers .tile")) + 1})"
  @tab.click(css(tile))
  expect (@window, @shows_robot(), @shows_choices(tile)) == (@window, true, true)
}

test "however a part is picked, its choices and the whole robot show together, in any window" {
  set_time_limit(240s)
  tab = open_tab("/")
  if each(false, true) { tick_every_chore(tab) }
  width = each(widths)
  var rng = random.new(width)
  for height in heights {
    screen = screen_of(tab, width, height)
    for source in [".portrait", ".exploded", ".parts-list"] {
      if source == ".parts-list" {
        row = rng.below(tab.count(css(".item-number"))) + 1
        tab.click(css("tbody tr:nth-child({row}) .place-buttons button:first-child"))
      } else {
        tab.click(css("{source} [data-place={["body", "head", "hat"][rng.below(3)]}]"))
      }

      expect (screen.window, source, screen.shows_robot(), screen.shows_choices(first_row))
        == (screen.window, source, true, true)
      screen.try_on(rng.below(100))
    }

    // On a wide page the form comes along, and can still be used.
    scroll_page(tab, 10_000.0)
    screen.try_on(rng.below(100))
    for picture in [".portrait .picture", ".exploded .picture"] {
      expect (screen.window, picture, screen.can_scroll_to(picture))
        == (screen.window, picture, true)
    }
  }
}

test "picking and swapping stay with the exploded view, until it's zoomed in on" {
  tab = open_tab("/")
  screen = screen_of(tab, 1024, 768)
  expect screen.can_scroll_to(".exploded .picture")
  before = tab.bounding_box(css(".exploded .picture"))
  tab.click(css(".exploded [data-place=hat]"))
  swap_in(tab, :party_hat)
  expect tab.bounding_box(css(".exploded .picture")) == before

  tab.click("Zoom in")
  swap_in(tab, :bow)
  expect screen.shows(".portrait .piece", ".portrait .picture")
}

fn tab_to(tab: BrowserTab, control: Str) {
  while not tab.is_focused(control) { tab.press("tab") }
}

test "on a phone, the keyboard alone moves a tool and moves it back, in sight of the robot" {
  set_time_limit(120s)
  tab = open_tab("/?robot={mittens_link}")
  screen = screen_of(tab, 390, 800)
  tab_to(tab, "Change left hand")
  tab.press("enter")
  expect tab.is_focused("Part to change") and screen.shows_in_form("#part-picker, .moves button")
  tab_to(tab, "Move to the upper right hand")
  tab.press("enter")
  expect tab.address().contains("hand_4-whisk") and tab.is_focused("Move to the left hand")
  expect screen.shows_robot() and screen.shows_in_form(".moves :focus")
  expect not tab.overflows_horizontally(css("html"))

  tab.press("space")
  expect tab.address() == "/?robot={mittens_link}"
    and tab.is_focused("Move to the upper right hand")
}

test "a finger moves a tool, with a button that's big enough for it" {
  tab = open_blank_tab()
  tab.add_touch_screen()
  tab.visit("/?robot={mittens_link}")
  screen = screen_of(tab, 360, 768)
  tab.tap(css(".portrait [data-place=hand_1]"))
  expect tab.bounding_boxes(css(".moves button")).all(box => min(box.width, box.height) >= 44.0)
  tab.tap("Move to the upper left hand")
  expect tab.address().contains("hand_3-whisk") and screen.shows_robot()
}

test "a tool is moved in sight of the whole robot and of the button to move it back, in any window" {
  set_time_limit(240s)
  tab = open_tab("/?robot={each(pip_link, giant_link)}")
  width = each(widths)
  for height in heights {
    screen = screen_of(tab, width, height)
    tab.click("Change left hand")
    expect (screen.window, screen.shows_robot(), screen.shows_choices(first_row))
      == (screen.window, true, true)

    // On a wide page the form comes along, and can still be used.
    for pixels in [0.0, 10_000.0] {
      before = tab.address()
      scroll_page(tab, pixels)
      tab.click(css(".moves button:last-child"))
      expect tab.address() != before and tab.count(css(".moves :focus")) == 1
      expect (screen.window, screen.shows_robot(), screen.shows_in_form(".moves :focus"))
        == (screen.window, true, true)
      expect not tab.overflows_horizontally(css("html"))
        and not tab.overflows_horizontally(css(".moves"))
    }
  }
}

// Whatever has the keyboard is in the window, clear of the message bar and under nothing else.
fn Screen.shows_focus(self) -> Bool {
  if @tab.count(css(".order :focus")) == 1 { return @shows_in_form(":focus") }
  @shows(":focus", ".whole-page")
}

test "on a small phone, the keyboard is in sight after a hand is picked" {
  tab = open_tab("/?robot={mittens_link}")
  screen = screen_of(tab, 375, 667)
  tab.click("Change left hand")
  expect screen.shows_robot() and screen.shows_focus() and screen.shows_choices(first_row)
}

test "however a part is picked, the keyboard is in sight with the whole robot, in any window" {
  set_time_limit(240s)
  tab = open_tab("/?robot={giant_link}")
  width = each(widths)
  for height in heights {
    screen = screen_of(tab, width, height)
    for place in [Place.hand_1, :head] {
      for source in ["list", "field", ".exploded", ".portrait"] {
        match source {
          "list" => tab.press_in("Change {place.label}", "enter")
          "field" => tab.press("down")
          else => tab.click(css("{source} [data-place={place.name}]"))
        }

        expect (screen.window, source, screen.shows_robot(), screen.shows_focus())
          == (screen.window, source, true, true)

        // The arrow keys have to go on working in the field.
        expect tab.is_focused("Part to change") == (source is "list" | "field")
      }
    }
  }
}

import random
import test_tabs { BrowserTab, css, open_blank_tab, open_tab, wait }
import ./page_helpers { drawn, swap_in, tick_every_chore }
import ./sample_robots { giant_link, mittens_link, pip_link }
import ./screen_helpers { Screen, heights, screen_of, scroll_page, widths }

with test_tabs

const first_row = ".offers .tile:nth-child(-n + 2)"

// Tries to put the picture just under the message bar, or else at the top of the window.
fn can_scroll_to(screen: Screen, picture: Str) -> Bool {
  for _ in 0..2 {
    bench = screen.tab.bounding_box(css(".bench"))
    top = if bench.y < screen.window.height / 2.0 { bench.y + bench.height } else { 0.0 }
    scroll_page(screen.tab, screen.tab.bounding_box(css(picture)).y - top - 2.0)
  }

  screen.shows_all(picture, ".whole-page")
}

test "a hat that's picked in the list is tried on in sight of the whole robot" {
  (width, height) = each((1366, 768), (1024, 768), (390, 800))
  tab = open_tab("/")
  screen = screen_of(tab, width, height)
  tab.click("Change hat")
  expect screen.shows_robot() and screen.shows_choices(first_row)

  swap_in(tab, :party_hat)
  expect screen.shows_robot() and drawn(tab, ".portrait").has(:party_hat)
  expect tab.texts(css(".totals")) == ["14 pieces · 22.2 kg · 90 buttons"]
}

test "a phone held sideways has room for each picture, and for the robot beside its heads" {
  tab = open_tab("/")
  screen = screen_of(tab, 844, 390)
  expect can_scroll_to(screen, ".portrait .picture") and can_scroll_to(screen, ".exploded .picture")
  tab.click("Change head")
  expect screen.shows_robot() and screen.shows_choices(first_row)
}

// Presses a choice, whether or not it can go on. Its message may make the message bar taller.
fn try_on(screen: Screen, index: Int) {
  tile = ".offers .tile:nth-child({index % screen.tab.count(css(".offers .tile")) + 1})"
  screen.tab.click(css(tile))
  expect (screen.window, screen.shows_robot(), screen.shows_choices(tile))
    == (screen.window, true, true)
}

test "however a part is picked, its choices and the whole robot show together, in any window" {
  set_time_limit(240s)
  tab = open_tab("/")
  if each(false, true) { tick_every_chore(tab) }
  width = each(widths)
  var rng = random.new(width)
  for height in heights {
    screen = screen_of(tab, width, height)
    for source in [".portrait", ".exploded", ".parts-list"] {
      if source == ".parts-list" {
        row = rng.below(tab.count(css(".item-number"))) + 1
        tab.click(css("tbody tr:nth-child({row}) .place-buttons button:first-child"))
      } else {
        tab.click(css("{source} [data-place={["body", "head", "hat"][rng.below(3)]}]"))
      }

      expect (screen.window, source, screen.shows_robot(), screen.shows_choices(first_row))
        == (screen.window, source, true, true)
      try_on(screen, rng.below(100))
    }

    // On a wide page the form comes along, and can still be used.
    scroll_page(tab, 10_000.0)
    try_on(screen, rng.below(100))
    for picture in [".portrait .picture", ".exploded .picture"] {
      expect (screen.window, picture, can_scroll_to(screen, picture))
        == (screen.window, picture, true)
    }
  }
}

test "picking and swapping stay with the exploded view, until it's zoomed in on" {
  tab = open_tab("/")
  screen = screen_of(tab, 1024, 768)
  expect can_scroll_to(screen, ".exploded .picture")
  before = tab.bounding_box(css(".exploded .picture"))
  tab.click(css(".exploded [data-place=hat]"))
  swap_in(tab, :party_hat)
  expect tab.bounding_box(css(".exploded .picture")) == before

  tab.click("Zoom in")
  swap_in(tab, :bow)
  expect screen.shows_all(".portrait .piece", ".portrait .picture")
}

fn tab_to(tab: BrowserTab, control: Str) {
  while not tab.is_focused(control) { tab.press("tab") }
}

test "on a phone, the keyboard alone moves a tool and moves it back, in sight of the robot" {
  set_time_limit(120s)
  tab = open_tab("/?robot={mittens_link}")
  screen = screen_of(tab, 390, 800)
  tab_to(tab, "Change left hand")
  tab.press("enter")
  expect tab.is_focused("Part to change") and screen.shows_in_form("#part-picker, .moves button")
  tab_to(tab, "Move to the upper right hand")
  tab.press("enter")
  expect tab.address().contains("hand_4-whisk") and tab.is_focused("Move to the left hand")
  expect screen.shows_robot() and screen.shows_in_form(".moves :focus")
  expect not tab.overflows_horizontally(css("html"))

  tab.press("space")
  expect tab.address() == "/?robot={mittens_link}"
    and tab.is_focused("Move to the upper right hand")
}

test "a finger moves a tool, with a button that's big enough for it" {
  tab = open_blank_tab()
  tab.add_touch_screen()
  tab.visit("/?robot={mittens_link}")
  screen = screen_of(tab, 360, 768)
  tab.tap(css(".portrait [data-place=hand_1]"))
  expect tab.bounding_boxes(css(".moves button")).all(box => min(box.width, box.height) >= 44.0)
  tab.tap("Move to the upper left hand")
  expect tab.address().contains("hand_3-whisk") and screen.shows_robot()
}

test "a tool is moved in sight of the whole robot and of the button to move it back, in any window" {
  set_time_limit(240s)
  tab = open_tab("/?robot={each(pip_link, giant_link)}")
  width = each(widths)
  for height in heights {
    screen = screen_of(tab, width, height)
    tab.click("Change left hand")
    expect (screen.window, screen.shows_robot(), screen.shows_choices(first_row))
      == (screen.window, true, true)

    // On a wide page the form comes along, and can still be used.
    for pixels in [0.0, 10_000.0] {
      before = tab.address()
      scroll_page(tab, pixels)
      tab.click(css(".moves button:last-child"))
      expect tab.address() != before and tab.count(css(".moves :focus")) == 1
      expect (screen.window, screen.shows_robot(), screen.shows_in_form(".moves :focus"))
        == (screen.window, true, true)
      expect not tab.overflows_horizontally(css("html"))
        and not tab.overflows_horizontally(css(".moves"))
    }
  }
}

test "on a small phone, the keyboard is in sight after a hand is picked" {
  tab = open_tab("/?robot={mittens_link}")
  screen = screen_of(tab, 375, 667)
  tab.click("Change left hand")
  expect screen.shows_robot() and screen.shows_focus() and screen.shows_choices(first_row)
}

test "however a part is picked, the keyboard is in sight with the whole robot, in any window" {
  set_time_limit(240s)
  tab = open_tab("/?robot={giant_link}")
  width = each(widths)
  for height in heights {
    screen = screen_of(tab, width, height)
    for place in [Place.hand_1, :head] {
      for source in ["list", "field", ".exploded", ".portrait"] {
        match source {
          "list" => tab.press_in("Change {place.label}", "enter")
          "field" => tab.press("down")
          else => tab.click(css("{source} [data-place={place.name}]"))
        }

        expect (screen.window, source, screen.shows_robot(), screen.shows_focus())
          == (screen.window, source, true, true)

        // The arrow keys have to go on working in the field.
        expect tab.is_focused("Part to change") == (source is "list" | "field")
      }
    }
  }
}

// Unticking leaves the new waist to the dice, and only the spring can do with one battery.
fn lose_picked_battery(tab: BrowserTab) {
  for target in ["Reach high shelves", "Change waist"] { tab.click(target) }
  swap_in(tab, :spring)
  for target in ["Change bay 2", "Chores", "Water the plants", "Parts"] { tab.click(target) }
}

test "when the picked part comes off, the form moves to the body" {
  tab = open_tab("/")
  lose_picked_battery(tab)
  expect not tab.is_visible("Change bay 2") and tab.value("Part to change") == "body"
}

test "trying on a body doesn't send the form back to a battery that had come off" {
  tab = open_tab("/")
  lose_picked_battery(tab)
  swap_in(tab, :boiler)
  expect tab.is_visible("Change bay 2") and tab.value("Part to change") == "body"
}

test "the form leaves a part only when that comes off, however the robot shrinks and grows" {
  set_time_limit(120s)
  tab = open_tab("/")
  tick_every_chore(tab)
  tab.click("Parts")
  var shown: Text = each("bay_3", "bay_5", "arm_3", "hand_6", "hat"), rng = random.new(shown.size)
  tab.type("Part to change", shown)

  var buttons = List.filled(10, "Undo") + List.filled(10, "Redo")
  for _ in 0..10 { buttons.push(["Undo", "Undo", "Regrow"][rng.below(3)]) }
  for button in buttons {
    tab.click(button)
    if tab.count(css(".portrait [data-place={shown}]")) == 0 { shown = "body" }
    expect tab.value("Part to change") == shown
  }
}

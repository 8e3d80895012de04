import test_tabs { css, open_tab }
import ./chores { Chore }
import ./page_helpers { drawn, listed, news, swap_in, with_three_kept }
import ./sample_robots { marconi_link }
import ./screen_helpers { screen_of }

with test_tabs

test "the first visit shows a robot with two chores, and the parts that do them" {
  tab = open_tab("/")
  expect tab.texts(css(".portrait h2")) == ["Benny"]
  expect tab.texts(css(".model")) == ["The Sprinkle-Stretch-o-Matic"]
  expect tab.texts(css(".blurb")) == ["It waters the plants and reaches high shelves."]
  expect tab.texts(css(".chores small")) == ["Watering can", "Scissor lift"]
  expect tab.count(css(".portrait .piece")) == 14
  expect tab.texts(css(".price strong"))
    == ["{18 + 3 * 3 + 2 * 4 + 14 + 10 + 8 + 4 + 6 + 2 + 9 + 1}"]
}

test "ticking a chore grows a part for it, and unticking takes that off" {
  tab = open_tab("/")
  tab.click("Carry the laundry")
  expect tab.texts(css(".chores small")) == ["Watering can", "Scissor lift", "Laundry hamper"]
  expect news(tab)
    .starts_with("Added: Piston arm and Laundry hamper. Taken off: Noodle arm and Waving glove.")
  expect drawn(tab, ".portrait").has(:hamper)

  tab.click("Carry the laundry")
  expect not tab.is_checked("Carry the laundry")
  expect not drawn(tab, ".portrait").has(:hamper)
}

test "a robot can have no chores, or all of them" {
  tab = open_tab("/")
  tab.click("Water the plants")
  tab.click("Reach high shelves")
  expect tab.texts(css(".blurb")) == ["It has no chores yet, but it's very good company."]

  for chore in Chore.all { tab.click(chore.label) }
  expect tab.texts(css(".model")) == ["The Everything-o-Matic"]
  expect tab.count(css(".chores small")) == 12
}

test "regrowing gives another robot for the same chores" {
  tab = open_tab("/")
  before = drawn(tab, ".portrait")
  tab.click("Regrow")
  expect drawn(tab, ".portrait") != before
  expect tab.texts(css(".blurb")) == ["It waters the plants and reaches high shelves."]
}

test "Regrow brings a new robot on a locked base that needs a Lightning jar" {
  tab = open_tab("/?robot={marconi_link}")
  blurb = tab.texts(css(".blurb"))
  for _ in 0..10 {
    before = tab.address()
    tab.click("Regrow")
    expect tab.count(css(".refused")) == 0 and tab.address() != before
    expect drawn(tab, ".portrait").has(:saucer) and tab.is_visible("Change base (locked)")
    expect tab.texts(css(".blurb")) == blurb
    jars = listed(tab).count(part => part == :lightning_jar)
    expect tab.has_text(css(".news"), "It needed {jars} Lightning jar")
  }
}

test "a name and a paint job stay when the robot is regrown" {
  tab = open_tab("/")
  tab.click("Paint")
  tab.type("Its name", " Sir <Clanks> ")
  tab.click("Tomato")
  tab.click("Regrow")
  expect tab.texts(css(".portrait h2")) == ["Sir <Clanks>"]
  expect tab.count(css(".portrait path[fill='#f0705a']")) > 0
  expect tab.count(css(".portrait path[fill='#6fcbb8']")) == 0
}

test "a blank name gives the robot its own again" {
  tab = open_tab("/")
  tab.click("Paint")
  tab.type("Its name", "Ada")
  tab.type("Its name", "   ")
  expect tab.texts(css(".portrait h2")) == ["Benny"]
}

test "a robot to color in has only black lines and white paper" {
  tab = open_tab("/")
  tab.click("Paint")
  colored = css(".portrait .art path:not([fill='none'], [fill='#ffffff'], [fill='#33272a'])")
  expect tab.count(colored) > 0
  tab.click("Color it in")
  expect tab.count(colored) == 0
}

test "undo and redo go through the changes, and a refusal isn't one" {
  tab = open_tab("/")
  first = drawn(tab, ".portrait")
  expect tab.is_disabled("Undo") and tab.is_disabled("Redo")
  tab.click("Play music")
  musical = drawn(tab, ".portrait")
  tab.click("Change base")
  swap_in(tab, :saucer)
  expect tab.count(css(".refused")) == 1

  tab.click("Undo")
  expect drawn(tab, ".portrait") == first and tab.is_disabled("Undo")
  tab.click("Redo")
  expect drawn(tab, ".portrait") == musical and tab.is_disabled("Redo")
}

test "the largest robot's page fits a phone" {
  set_time_limit(120s)
  tab = open_tab("/")
  for chore in Chore.all[2..] { tab.click(chore.label) }
  tab.resize(390, 800)
  expect not tab.overflows_horizontally(css("html"))
  quantity = tab.bounding_box(css("tr:has([aria-label='Change hat']) .quantity"))
  expect quantity.x + quantity.width < 375.0
  tab.click(css(".exploded [data-place=body]"))
  expect not tab.overflows_horizontally(css("html"))
  expect 290.0 < tab.bounding_box("Part to change").y < 600.0
}

test "in a narrow window, Shift+Tab doesn't go to a chore that's under the portrait" {
  tab = open_tab("/")
  tab.resize(390, 800)
  tab.focus("Change hat")
  while not tab.is_focused("Do the dusting") { tab.press("shift+tab") }
  expect not tab.bounding_box("Do the dusting").overlaps(tab.bounding_box(css("#portrait")))
}

test "each control can be seen when Tab or Shift+Tab gets to it, in each layout" {
  set_time_limit(240s)
  (width, height) = each((360, 768), (704, 390), (705, 768), (1088, 390), (1089, 390))
  tab = open_tab("/")
  screen = screen_of(tab, width, height)
  tab.click(each("Chores", "Parts", "Paint", "Change left hand"))
  tab.focus("Copy link")
  for (key, last) in [("tab", "Change hat"), ("shift+tab", "Copy link")] {
    while not tab.is_focused(last) {
      tab.press(key)
      name = tab.name_of(css(":focus"))
      expect (key, name, screen.shows_middle_of_focus()) == (key, name, true)
    }
  }
}

test "no run of clicks makes the page panic" {
  set_time_limit(120s)
  tab = open_tab("/")
  tab.run_random_steps(120)
  expect drawn(tab, ".portrait") == listed(tab)
}

test "each of the catalog's controls can be seen when Tab or Shift+Tab gets to it" {
  set_time_limit(240s)
  (width, height) = each((360, 390), (705, 768), (1089, 390))
  tab = with_three_kept()
  screen = screen_of(tab, width, height)
  tab.click("Remove Pip")
  tab.focus("Change hat")
  for (key, last) in [("tab", "Move Marconi later"), ("shift+tab", "Change hat")] {
    while not tab.is_focused(last) {
      tab.press(key)
      name = tab.name_of(css(":focus"))
      expect (key, name, screen.shows_middle_of_focus()) == (key, name, true)
    }
  }
}

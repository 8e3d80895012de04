import test_tabs { css, open_tab }
import ./chores { Chore }
import ./page_helpers { card_names, drawn, listed, news, outcome, swap_in, with_three_kept }
import ./screen_helpers { screen_of }

with test_tabs

test "the first visit shows a robot with two chores, and the parts that do them" {
  tab = open_tab("/")
  expect tab.texts(css(".portrait h2")) == ["Benny"]
  expect tab.texts(css(".model")) == ["The Sprinkle-Stretch-o-Matic"]
  expect tab.texts(css(".blurb")) == ["It waters the plants and reaches high shelves."]
  expect tab.texts(css(".chores small")) == ["Watering can", "Scissor lift"]
  expect tab.count(css(".portrait .piece")) == 14
  expect tab.texts(css(".price strong"))
    == ["{18 + 3 * 3 + 2 * 4 + 14 + 10 + 8 + 4 + 6 + 2 + 9 + 1}"]
}

test "undo and redo go through the changes, and a refusal isn't one" {
  tab = open_tab("/")
  first = drawn(tab, ".portrait")
  expect tab.is_disabled("Undo") and tab.is_disabled("Redo")
  tab.click("Play music")
  musical = drawn(tab, ".portrait")
  tab.click("Change base")
  swap_in(tab, :saucer)
  expect tab.count(css(".refused")) == 1

  tab.click("Undo")
  expect drawn(tab, ".portrait") == first and tab.is_disabled("Undo")
  tab.click("Redo")
  expect drawn(tab, ".portrait") == musical and tab.is_disabled("Redo")
}

test "the largest robot's page fits a phone" {
  set_time_limit(120s)
  tab = open_tab("/")
  for chore in Chore.all[2..] { tab.click(chore.label) }
  tab.resize(390, 800)
  expect not tab.overflows_horizontally(css("html"))
  quantity = tab.bounding_box(css("tr:has([aria-label='Change hat']) .quantity"))
  expect quantity.x + quantity.width < 375.0
  tab.click(css(".exploded [data-place=body]"))
  expect not tab.overflows_horizontally(css("html"))
  expect 290.0 < tab.bounding_box("Part to change").y < 600.0
}

test "in a narrow window, Shift+Tab doesn't go to a chore that's under the portrait" {
  tab = open_tab("/")
  tab.resize(390, 800)
  tab.focus("Change hat")
  while not tab.is_focused("Do the dusting") { tab.press("shift+tab") }
  expect not tab.bounding_box("Do the dusting").overlaps(tab.bounding_box(css("#portrait")))
}

test "each control can be seen when Tab or Shift+Tab gets to it, in each layout" {
  set_time_limit(240s)
  (width, height) = each((360, 768), (704, 390), (705, 768), (1088, 390), (1089, 390))
  tab = open_tab("/")
  screen = screen_of(tab, width, height)
  tab.click(each("Chores", "Parts", "Paint", "Change left hand"))
  tab.focus("Copy link")
  for (key, last) in [("tab", "Change hat"), ("shift+tab", "Copy link")] {
    while not tab.is_focused(last) {
      tab.press(key)
      name = tab.name_of(css(":focus"))
      expect (key, name, screen.shows_middle_of_focus()) == (key, name, true)
    }
  }
}

test "no run of clicks makes the page panic" {
  set_time_limit(120s)
  tab = open_tab("/")
  tab.run_random_steps(120)
  expect drawn(tab, ".portrait") == listed(tab)
}

test "each of the catalog's controls can be seen when Tab or Shift+Tab gets to it" {
  set_time_limit(240s)
  (width, height) = each((360, 390), (705, 768), (1089, 390))
  tab = with_three_kept()
  screen = screen_of(tab, width, height)
  tab.click("Remove Pip")
  tab.focus("Change hat")
  for (key, last) in [("tab", "Move Marconi later"), ("shift+tab", "Change hat")] {
    while not tab.is_focused(last) {
      tab.press(key)
      name = tab.name_of(css(":focus"))
      expect (key, name, screen.shows_middle_of_focus()) == (key, name, true)
    }
  }
}

test "the example in README.md goes as it says" {
  tab = open_tab("/")
  tab.click("Carry the laundry")
  expect news(tab)
    == "Added: Piston arm and Laundry hamper. Taken off: Noodle arm and Waving glove."

  tab.click(css(".portrait [data-place=head]"))
  swap_in(tab, :cat_head)
  expect news(tab) == "Swapped the Lunchbox head for the Kitten head."
  expect tab.texts(css(".portrait h2")) == ["Mittens"]

  tab.click(css(".portrait [data-place=base]"))
  tab.click("Lock this part")
  tab.click(css(".portrait [data-place=body]"))
  expect outcome(tab, :boiler) == ["Too heavy"]
  swap_in(tab, :boiler)
  expect news(tab)
    == "The Boiler body can't go on. It would put 33.6 kg on the locked Tea-tray base, which carries only 25.0 kg. Unlock the base."

  tab.click("Keep this robot")
  expect news(tab) == "Mittens has joined your catalog!" and card_names(tab) == ["Mittens"]
}

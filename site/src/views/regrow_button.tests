// The Regrow button, which is in the message bar.
import test_tabs { css, open_tab }
import ../page_helpers { drawn, listed, news, swap_in }
import ../sample_robots { marconi_link, pip_link }

with test_tabs

test "regrowing gives another robot for the same chores" {
  tab = open_tab("/")
  before = drawn(tab, ".portrait")
  tab.click("Regrow")
  expect drawn(tab, ".portrait") != before
  expect tab.texts(css(".blurb")) == ["It waters the plants and reaches high shelves."]
}

test "Regrow brings a new robot on a locked base that needs a Lightning jar" {
  tab = open_tab("/?robot={marconi_link}")
  blurb = tab.texts(css(".blurb"))
  for _ in 0..10 {
    before = tab.address()
    tab.click("Regrow")
    expect tab.count(css(".refused")) == 0 and tab.address() != before
    expect drawn(tab, ".portrait").has(:saucer) and tab.is_visible("Change base (locked)")
    expect tab.texts(css(".blurb")) == blurb
    jars = listed(tab).count(part => part == :lightning_jar)
    expect tab.has_text(css(".news"), "It needed {jars} Lightning jar")
  }
}

test "a locked part stays through regrowing, until it's unlocked" {
  tab = open_tab("/")
  tab.click("Change head")
  tab.click("Lock this part")
  expect tab.count(css(".padlock")) == 1 and tab.is_visible("Change head (locked)")
  for _ in 0..4 {
    tab.click("Regrow")
    expect tab.texts(css(".portrait h2")) == ["Benny"]
  }

  swap_in(tab, :radio)
  expect news(tab) == "The Radio head can't go on. The Lunchbox head is locked. Unlock it first."
  tab.click("Unlock all")
  expect not tab.is_checked("Lock this part") and tab.count(css(".padlock")) == 0
  swap_in(tab, :radio)
  expect tab.texts(css(".portrait h2")) == ["Marconi"]
}

test "with everything locked, regrowing says that nothing can change" {
  tab = open_tab("/")
  tab.click("Parts")
  for place in "base wheel_1 bay_1 bay_2 waist body arm_1 arm_2 hand_1 hand_2 head hat".words() {
    tab.type("Part to change", place)
    tab.click("Lock this part")
  }

  tab.click("Regrow")
  expect news(tab) == "It grew back just the same. Unlock some parts to see something new."
}

test "a robot that grows back the same isn't refused, and isn't a step to undo" {
  tab = open_tab("/?robot={pip_link}")
  tab.click("Parts")
  for place in "wheel_1 bay_1 bay_2 waist body arm_1 arm_2 hand_1 hand_2 head hat".words() {
    tab.type("Part to change", place)
    tab.click("Lock this part")
  }

  before = tab.address()
  tab.click("Regrow")
  expect tab.address() == before and tab.count(css(".refused")) == 0
  tab.click("Undo")
  expect tab.address() == before.replace("hat-bow-locked", "hat-bow") and tab.address() != before
}

test "with just the hat unlocked, each press of Regrow brings another hat" {
  tab = open_tab("/")
  tab.click("Parts")
  for place in "base wheel_1 bay_1 bay_2 waist body arm_1 arm_2 hand_1 hand_2 head".words() {
    tab.type("Part to change", place)
    tab.click("Lock this part")
  }

  for _ in 0..12 {
    tab.click("Regrow")
    expect news(tab) == "Here's a new robot for the same chores, with your locked parts."
  }
}

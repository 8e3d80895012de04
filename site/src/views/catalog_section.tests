import test_tabs { css, open_tab }
import ../page_helpers { swap_in, with_three_kept }
import ../screen_helpers { screen_of }

with test_tabs

test "the family's file has a named group for each robot, with its named pieces and nothing else" {
  tab = with_three_kept()
  tab.click("Save the family as SVG")
  [file] = tab.downloads()[..] else panic("there should be one download")
  expect file.name == "My robot family.svg"

  var depth = 0, robots = List<(Text, Int)>()
  for tag in file.text().split('<').list()[1..] {
    if tag.starts_with("g ") { depth += 1 }
    if tag.starts_with("/g>") { depth -= 1 }
    expect ["svg", "/svg", "g ", "/g", "title", "/title", "path "].any(
      name => tag.starts_with(name)
    )
    expect depth == 2 or not tag.starts_with("path ")
    if tag.strip_prefix("title>") is some(name) {
      if depth == 1 { robots.push((name, 0)) } else { robots[robots.size - 1].1 += 1 }
    }
  }

  expect robots == [("Benny", 14), ("Pip", 13), ("Marconi", 13)]
}

test "an empty catalog has nothing to save" {
  tab = open_tab("/")
  expect tab.count(css(".my-catalog button")) == 0
  tab.click("Keep this robot")
  expect tab.is_visible("Save the family as SVG")
}

test "the masthead leads to the catalog, and Open leads back to the whole robot" {
  set_time_limit(120s)
  (width, height) = each((360, 390), (360, 768), (844, 390), (1366, 768))
  tab = with_three_kept()
  screen = screen_of(tab, width, height)
  tab.click("My catalog")
  expect screen.shows(css("#my-catalog"))
  for button in ["Move Benny later", "Move Benny later"] {
    tab.press_in(button, "enter")
    expect screen.shows(button)
  }

  tab.click("Remove Pip")
  expect screen.shows("Put it back")
  tab.click("Open Marconi")
  expect screen.shows(css(".portrait .art"))
  tab.click("Change hat")
  swap_in(tab, :bow)
  expect screen.shows(css(".portrait .art"))
}

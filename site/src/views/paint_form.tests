import test_tabs { css, open_tab }

with test_tabs

test "a name and a paint job stay when the robot is regrown" {
  tab = open_tab("/")
  tab.click("Paint")
  tab.type("Its name", " Sir <Clanks> ")
  tab.click("Tomato")
  tab.click("Regrow")
  expect tab.texts(css(".portrait h2")) == ["Sir <Clanks>"]
  expect tab.count(css(".portrait path[fill='#f0705a']")) > 0
  expect tab.count(css(".portrait path[fill='#6fcbb8']")) == 0
}

test "a blank name gives the robot its own again" {
  tab = open_tab("/")
  tab.click("Paint")
  tab.type("Its name", "Ada")
  tab.type("Its name", "   ")
  expect tab.texts(css(".portrait h2")) == ["Benny"]
}

test "a robot to color in has only black lines and white paper" {
  tab = open_tab("/")
  tab.click("Paint")
  colored = css(".portrait .art path:not([fill='none'], [fill='#ffffff'], [fill='#33272a'])")
  expect tab.count(colored) > 0
  tab.click("Color it in")
  expect tab.count(colored) == 0
}

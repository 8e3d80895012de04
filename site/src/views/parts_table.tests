import test_tabs { css, open_tab }
import ../chores { Chore }
import ../page_helpers { drawn, is_styled, listed, swap_in }

with test_tabs

test "the first robot's list and gauges have the figures that were worked out by hand" {
  tab = open_tab("/")
  expect tab.texts(css("tbody .part-name")) == [
    "Tea-tray base", "Buggy wheel", "Tin battery", "Scissor lift", "Soup-can body", "Piston arm",
    "Noodle arm", "Watering can", "Waving glove", "Lunchbox head", "Bobble antenna",
  ]

  expect tab.texts(css("tr:has(.part-name) td:nth-child(n+4)"))[..12]
    == ["1", "6.5 kg", "–", "18", "3", "1.8 kg", "uses 9", "9", "2", "2.0 kg", "gives 80", "8"]

  expect tab.texts(css(".totals")) == ["14 pieces · 22.2 kg · 89 buttons"]
  expect tab.texts(css(".gauge p")) == [
    "Uses 65 of its 80 watts.",
    "Its base holds 13.9 kg, and could hold 25.0 kg.",
    "A bit wobbly, but it won't fall over. It can lean 14°, and our test ramp is 14°.",
  ]
}

test "the list counts what's drawn as the robot grows to its largest" {
  tab = open_tab("/")
  for chore in Chore.all[2..] {
    tab.click(chore.label)
    expect listed(tab) == drawn(tab, ".portrait")
  }
}

test "each needle shows the share of its limit that's used" {
  tab = open_tab("/")
  expect is_styled(tab, ".gauge:nth-child(1) .needle", "rotate(146.25deg)")
  expect is_styled(tab, ".gauge:nth-child(2) .needle", "rotate(100.0")
  expect is_styled(tab, ".gauge:nth-child(3) .needle", "rotate(170.1")
}

test "sorting the list keeps each part's number and quantity" {
  tab = open_tab("/")
  tab.click("Qty")
  expect listed(tab) == drawn(tab, ".exploded")
  expect tab.texts(css(".item-number"))[9..] == ["3", "2"]
}

test "the Wobble gauge's words get steadier as the base gets wider" {
  tab = open_tab("/")
  tab.click("Change base")
  for (base, words) in [(Part.wagon, "Nice and steady."), (:barge, "Rock steady!")] {
    swap_in(tab, base)
    expect tab.texts(css(".gauge p"))[2].starts_with(words)
  }
}

// Ticking and unticking on the page.
import test_tabs { css, open_tab }
import ../chores { Chore }
import ../page_helpers { drawn, listed, listed_batteries, news, outcome, swap_in }
import ../sample_robots { pip_link }

with test_tabs

test "ticking a chore grows a part for it, and unticking takes that off" {
  tab = open_tab("/")
  tab.click("Carry the laundry")
  expect tab.texts(css(".chores small")) == ["Watering can", "Scissor lift", "Laundry hamper"]
  expect news(tab)
    .starts_with("Added: Piston arm and Laundry hamper. Taken off: Noodle arm and Waving glove.")
  expect drawn(tab, ".portrait").has(:hamper)

  tab.click("Carry the laundry")
  expect not tab.is_checked("Carry the laundry")
  expect not drawn(tab, ".portrait").has(:hamper)
}

test "a robot can have no chores, or all of them" {
  tab = open_tab("/")
  tab.click("Water the plants")
  tab.click("Reach high shelves")
  expect tab.texts(css(".blurb")) == ["It has no chores yet, but it's very good company."]

  for chore in Chore.all { tab.click(chore.label) }
  expect tab.texts(css(".model")) == ["The Everything-o-Matic"]
  expect tab.count(css(".chores small")) == 12
}

test "a chore that Tin batteries can't power gets a Lightning jar" {
  tab = open_tab("/?robot={pip_link}")
  tab.click("Do the dusting")
  expect tab.is_checked("Do the dusting") and news(tab).starts_with("Added: Lightning jar")
  expect listed(tab).has(:saucer) and listed_batteries(tab).has(:lightning_jar)
}

test "a chore that the locks leave no room for stays unticked" {
  tab = open_tab("/")
  tab.click("Change wheels")
  tab.click("Lock this part")
  tab.click("Chores")
  tab.click("Climb the stairs")
  expect not tab.is_checked("Climb the stairs")
  expect news(tab).starts_with("“Climb the stairs” can't be added. There'd be no room")
}

test "a chore is taken on if a part that does it could be swapped in" {
  tab = open_tab("/")
  tab.click("Change right hand")
  swap_in(tab, :whisk)
  for target in ["Change base", "Lock this part", "Chores", "Make pancakes", "Change right hand"] {
    tab.click(target)
  }

  expect outcome(tab, :hamper)[0].starts_with("+ ")
  tab.click("Chores")
  tab.click("Carry the laundry")
  expect news(tab).starts_with("Added: ") and tab.is_checked("Carry the laundry")
}

// Its Potato cell is in a bay that no smaller base has.
const roomy_link = "mint.plants.base-wagon.wheel_1-caster.wheel_2-caster.wheel_3-caster.wheel_4-caster.bay_1-tin_cell.bay_2-tin_cell.bay_5-potato.waist-swivel.body-egg.arm_1-twig_arm.arm_2-twig_arm.hand_1-mister.hand_2-glove.head-dome_head.hat-bow"

test "unticking shrinks the base, and takes off a battery whose bay goes" {
  tab = open_tab("/?robot={roomy_link}")
  tab.click("Water the plants")
  expect news(tab)
    == "Added: Waving glove. Taken off: Potato cell, Tin battery and Plant mister. It stands on a smaller base now."
  totals = tab.texts(css(".totals"))[0]
  expect listed(tab).has(:saucer)
  expect totals.starts_with("12 pieces") and totals.ends_with(" 56 buttons")
}

test "a locked battery keeps the base that has its bay, when a chore is unticked" {
  tab = open_tab("/?robot={roomy_link}")
  for target in ["Change bay 5", "Lock this part", "Chores", "Water the plants"] {
    tab.click(target)
  }

  expect not tab.is_checked("Water the plants")
  expect listed(tab).has(:wagon) and listed(tab).has(:potato)
}

test "an unticked chore's tool stays, if the robot would tip without it" {
  robot = "mint.plants.base-saucer-locked.wheel_1-spoked_wheel.wheel_2-spoked_wheel.bay_1-tin_cell.bay_2-tin_cell.waist-bellows.body-overalls.arm_1-twig_arm.arm_2-bead_arm.hand_1-mister.hand_2-ball_flinger.head-box_head.hat-bowler"
  tab = open_tab("/?robot={robot}")
  tab.click("Water the plants")
  expect not tab.is_checked("Water the plants")
  expect tab.address() == "/?robot={robot.replace(".plants", "")}"
  expect news(tab) == "It has the same parts as before."
}

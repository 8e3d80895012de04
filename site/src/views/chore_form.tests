import test_tabs { css, open_tab }
import ../page_helpers { listed, news }

with test_tabs

// Its Potato cell is in a bay that no smaller base has.
const roomy_link = "mint.plants.base-wagon.wheel_1-caster.wheel_2-caster.wheel_3-caster.wheel_4-caster.bay_1-tin_cell.bay_2-tin_cell.bay_5-potato.waist-swivel.body-egg.arm_1-twig_arm.arm_2-twig_arm.hand_1-mister.hand_2-glove.head-dome_head.hat-bow"

test "unticking shrinks the base, and takes off a battery whose bay goes" {
  tab = open_tab("/?robot={roomy_link}")
  tab.click("Water the plants")
  expect news(tab)
    == "Added: Waving glove. Taken off: Potato cell, Tin battery and Plant mister. It stands on a smaller base now."
  totals = tab.texts(css(".totals"))[0]
  expect listed(tab).has(:saucer)
  expect totals.starts_with("12 pieces") and totals.ends_with(" 56 buttons")
}

test "a locked battery keeps the base that has its bay, when a chore is unticked" {
  tab = open_tab("/?robot={roomy_link}")
  for target in ["Change bay 5", "Lock this part", "Chores", "Water the plants"] {
    tab.click(target)
  }

  expect not tab.is_checked("Water the plants")
  expect listed(tab).has(:wagon) and listed(tab).has(:potato)
}

test "an unticked chore's tool stays, if the robot would tip without it" {
  robot = "mint.plants.base-saucer-locked.wheel_1-spoked_wheel.wheel_2-spoked_wheel.bay_1-tin_cell.bay_2-tin_cell.waist-bellows.body-overalls.arm_1-twig_arm.arm_2-bead_arm.hand_1-mister.hand_2-ball_flinger.head-box_head.hat-bowler"
  tab = open_tab("/?robot={robot}")
  tab.click("Water the plants")
  expect not tab.is_checked("Water the plants")
  expect tab.address() == "/?robot={robot.replace(".plants", "")}"
  expect news(tab) == "It has the same parts as before."
}

// What becomes of the tools on the page when an arm comes or goes. sparing.tests has the model.
import test_tabs { BrowserTab, css, open_tab }
import ../page_helpers { drawn, news, outcome, swap_in }
import ../parts { Part }
import ../sample_robots { busy_link, mittens_link }

with test_tabs

fn parts_in(tab: BrowserTab, places: Str) -> List<Text> {
  places.words().list().map(place => {
    tab.attribute(css(".portrait [data-place={place}]"), "data-part") else panic("no part")
  })
}

test "the Storybook stays in its hand when the Long-reach arm goes" {
  set_time_limit(120s)
  tab = open_tab("/")
  tab.click("Change right arm")
  swap_in(tab, :long_arm)
  tab.click("Change right hand")
  swap_in(tab, :storybook)
  tab.click("Chores")
  for _ in 0..10 {
    tab.click("Reach high shelves")
    expect parts_in(tab, "hand_1 hand_2") == ["watering_can", "storybook"]
    expect parts_in(tab, "arm_2")[0] is "noodle_arm" | "bead_arm" | "twig_arm"
    expect not drawn(tab, ".portrait").any(part => part is :scissor_lift | :long_arm)
    tab.click("Undo")
  }
}

test "a Long-reach arm that takes over the shelves goes where the tool fits it" {
  tab = open_tab("/")
  tab.click("Water the plants")
  tab.click("Change left hand")
  swap_in(tab, :hamper)
  tab.click("Change waist")
  expect outcome(tab, :swivel) == ["+ Long-reach arm"]
  swap_in(tab, :swivel)
  expect parts_in(tab, "arm_1 hand_1 arm_2 hand_2") == ["piston_arm", "hamper", "long_arm", "glove"]
  expect tab.texts(css(".totals")) == ["14 pieces · 21.7 kg · 87 buttons"]
}

test "ticking the shelves leaves the hamper and the glove in their hands" {
  set_time_limit(120s)
  tab = open_tab(
    "/?robot=mint.base-tea_tray.wheel_1-spoked_wheel.wheel_2-spoked_wheel.wheel_3-spoked_wheel.bay_1-tin_cell.bay_2-tin_cell.waist-swivel.body-can.arm_1-piston_arm.arm_2-noodle_arm.hand_1-hamper.hand_2-glove.head-box_head.hat-antenna"
  )
  for _ in 0..60 {
    tab.click("Reach high shelves")
    expect tab.is_checked("Reach high shelves")
    expect parts_in(tab, "hand_1 hand_2") == ["hamper", "glove"]
    tab.click("Undo")
  }
}

test "a hamper that doesn't fit its new arm trades hands with just one other tool" {
  tab = open_tab("/?robot={busy_link}")
  tab.click("Change upper left arm")
  swap_in(tab, :noodle_arm)
  expect parts_in(tab, "hand_1 hand_2 hand_3 hand_4")
    == ["pincer", "dish_brush", "ball_flinger", "hamper"]
}

test "the message says where both tools are, when an arm makes them trade hands" {
  tab = open_tab("/")
  tab.click("Change left arm")
  swap_in(tab, :noodle_arm)
  expect parts_in(tab, "arm_1 hand_1 arm_2 hand_2")
    == ["noodle_arm", "glove", "piston_arm", "watering_can"]
  expect news(tab)
    == "Swapped the Piston arm for the Noodle arm. Added: Piston arm. Taken off: Noodle arm. The Watering can is in the right hand now, and the Waving glove is in the left hand."

  tab.visit("/?robot={busy_link}")
  tab.click("Change upper left arm")
  swap_in(tab, :noodle_arm)
  expect news(tab).ends_with(
    " The Laundry hamper is in the upper right hand now, and the Ball flinger is in the upper left hand."
  )
}

test "the message says where a tool has gone, when the body shrinks" {
  tab = open_tab("/?robot={mittens_link}")
  tab.click("Make pancakes")
  expect parts_in(tab, "hand_1 hand_2") == ["dish_brush", "glove"]
    and not tab.is_visible("Change upper left arm")
  expect news(tab).ends_with(". The Dish brush is in the left hand now.")
}

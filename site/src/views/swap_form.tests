import random
import test_tabs { BrowserTab, css, open_tab }
import ../page_helpers { drawn, listed, news, outcome, swap_in, tick_every_chore }
import ../parts { Part, parts_of }
import ../sample_robots { marconi_link, pip_link }

with test_tabs

test "clicking a part in either picture offers the others of its kind" {
  tab = open_tab("/")
  tab.click(css(".portrait [data-place=hand_1]"))
  expect tab.value("Part to change") == "hand_1"
  expect tab.texts(css(".joint")) == ["Its square peg plugs into the Piston arm."]
  expect outcome(tab, :watering_can) == ["On your robot"]

  tab.click(css(".exploded [data-place=wheel_3]"))
  expect tab.value("Part to change") == "wheel_1"
  expect tab.count(css(".offers button")) == 6 and tab.count(css(".portrait .selected")) == 3
}

test "a swap that exceeds the power supply adds a battery, as its tile says it will" {
  tab = open_tab("/")
  tab.click("Change head")
  expect outcome(tab, :television)[0] == "+ Tin battery" and outcome(tab, :dome_head).is_empty()
  swap_in(tab, :television)
  expect news(tab)
    .starts_with("Swapped the Lunchbox head for the Television head. Added: Tin battery.")
  expect drawn(tab, ".portrait").count(part => part == :tin_cell) == 3
  expect drawn(tab, ".portrait") == listed(tab) and drawn(tab, ".exploded") == listed(tab)
}

test "a swap that can't be powered is refused with its reason, and changes nothing" {
  tab = open_tab("/")
  tab.click("Change base")
  tab.click("Lock this part")
  for bay in ["bay_1", "bay_3", "bay_2"] {
    tab.type("Part to change", bay)
    swap_in(tab, :potato)
  }

  before = listed(tab)
  tab.click("Change bay 4")
  expect outcome(tab, :potato) == ["Not enough power"]
  swap_in(tab, :potato)
  expect news(tab)
    == "The Potato cell can't go on. It would need 65 watts, but with every bay full the locked Tea-tray base has only 60 at best. Unlock the base."
  expect listed(tab) == before
}

fn power(tab: BrowserTab) -> Text { tab.texts(css(".gauge p"))[0] }

fn batteries(tab: BrowserTab) -> List<Part> { listed(tab).filter(part => part.kind() == :battery) }

test "a swap that Tin batteries can't power gets a Lightning jar, as its tile says it will" {
  tab = open_tab("/?robot={pip_link}")
  before = tab.address()
  tab.click("Change hat")
  expect outcome(tab, :propeller) == ["+ Lightning jar"]
  swap_in(tab, :propeller)
  expect news(tab)
    == "Swapped the Best bow for the Dusting propeller. Added: Lightning jar. Taken off: Tin battery."
  expect batteries(tab) == [Part.tin_cell, :lightning_jar]
  expect power(tab) == "Uses 83 of its 110 watts."
  expect tab.address().replace("lightning_jar", "tin_cell") == before.replace("bow", "propeller")
  tab.click("Undo")
  expect tab.address() == before
}

test "a chore that Tin batteries can't power gets a Lightning jar" {
  tab = open_tab("/?robot={pip_link}")
  tab.click("Do the dusting")
  expect tab.is_checked("Do the dusting") and news(tab).starts_with("Added: Lightning jar")
  expect listed(tab).has(:saucer) and batteries(tab).has(:lightning_jar)
}

test "a robot that would tip with one jar, in either bay, gets two" {
  tab = open_tab("/?robot={pip_link}")
  tab.click("Change waist")
  expect outcome(tab, :mast) == ["+ 2 × Lightning jar"]
  swap_in(tab, :mast)
  expect batteries(tab) == [Part.lightning_jar, :lightning_jar]
  expect power(tab) == "Uses 95 of its 140 watts."
}

test "a swap that jars would power, but that would then tip, is refused for tipping" {
  tab = open_tab("/?robot={marconi_link}")
  before = tab.address()
  tab.click("Change waist")
  expect outcome(tab, :mast) == ["Would tip over"]
  swap_in(tab, :mast)
  expect news(tab)
    == "The Telescope mast can't go on. It would tip over on the locked Saucer base. Unlock the base."
  expect tab.address() == before
}

test "a jar doesn't replace a locked battery" {
  tab = open_tab("/?robot={pip_link.replace("tin_cell", "tin_cell-locked")}")
  tab.click("Change hat")
  swap_in(tab, :propeller)
  expect news(tab)
    == "The Dusting propeller can't go on. It would need 83 watts, but with every bay full the locked Saucer base has only 80 at best. Unlock the base."
}

test "a base that's too small is refused, with the advice to choose a bigger one" {
  tab = open_tab("/")
  tab.click("Change base")
  swap_in(tab, :saucer)
  expect news(tab)
    == "The Saucer base can't go on. It would tip over on the Saucer base. Choose a bigger base."
}

test "a base that isn't locked grows before any jar is used" {
  tab = open_tab("/?robot={pip_link.replace("-locked", "")}")
  tab.click("Change hat")
  swap_in(tab, :propeller)
  expect listed(tab).has(:tea_tray) and batteries(tab) == List.filled(3, Part.tin_cell)
}

test "a locked part stays through regrowing, until it's unlocked" {
  tab = open_tab("/")
  tab.click("Change head")
  tab.click("Lock this part")
  expect tab.count(css(".padlock")) == 1 and tab.is_visible("Change head (locked)")
  for _ in 0..4 {
    tab.click("Regrow")
    expect tab.texts(css(".portrait h2")) == ["Benny"]
  }

  swap_in(tab, :radio)
  expect news(tab) == "The Radio head can't go on. The Lunchbox head is locked. Unlock it first."
  tab.click("Unlock all")
  expect not tab.is_checked("Lock this part") and tab.count(css(".padlock")) == 0
  swap_in(tab, :radio)
  expect tab.texts(css(".portrait h2")) == ["Marconi"]
}

test "an arm that wouldn't fit a locked tool is refused" {
  tab = open_tab("/")
  tab.click("Change left hand")
  tab.click("Lock this part")
  tab.click("Change left arm")
  swap_in(tab, :twig_arm)
  expect news(tab)
    == "The Twig arm can't go on. The Twig arm has no socket for the Watering can, and the Watering can is locked."
}

test "a chore that the locks leave no room for stays unticked" {
  tab = open_tab("/")
  tab.click("Change wheels")
  tab.click("Lock this part")
  tab.click("Chores")
  tab.click("Climb the stairs")
  expect not tab.is_checked("Climb the stairs")
  expect news(tab).starts_with("“Climb the stairs” can't be added. There'd be no room")
}

test "a chore is taken on if a part that does it could be swapped in" {
  tab = open_tab("/")
  tab.click("Change right hand")
  swap_in(tab, :whisk)
  for target in ["Change base", "Lock this part", "Chores", "Make pancakes", "Change right hand"] {
    tab.click(target)
  }

  expect outcome(tab, :hamper)[0].starts_with("+ ")
  tab.click("Chores")
  tab.click("Carry the laundry")
  expect news(tab).starts_with("Added: ") and tab.is_checked("Carry the laundry")
}

test "with everything locked, regrowing says that nothing can change" {
  tab = open_tab("/")
  tab.click("Parts")
  for place in "base wheel_1 bay_1 bay_2 waist body arm_1 arm_2 hand_1 hand_2 head hat".words() {
    tab.type("Part to change", place)
    tab.click("Lock this part")
  }

  tab.click("Regrow")
  expect news(tab) == "It grew back just the same. Unlock some parts to see something new."
}

test "a robot that grows back the same isn't refused, and isn't a step to undo" {
  tab = open_tab("/?robot={pip_link}")
  tab.click("Parts")
  for place in "wheel_1 bay_1 bay_2 waist body arm_1 arm_2 hand_1 hand_2 head hat".words() {
    tab.type("Part to change", place)
    tab.click("Lock this part")
  }

  before = tab.address()
  tab.click("Regrow")
  expect tab.address() == before and tab.count(css(".refused")) == 0
  tab.click("Undo")
  expect tab.address() == before.replace("hat-bow-locked", "hat-bow") and tab.address() != before
}

test "with just the hat unlocked, each press of Regrow brings another hat" {
  tab = open_tab("/")
  tab.click("Parts")
  for place in "base wheel_1 bay_1 bay_2 waist body arm_1 arm_2 hand_1 hand_2 head".words() {
    tab.type("Part to change", place)
    tab.click("Lock this part")
  }

  for _ in 0..12 {
    tab.click("Regrow")
    expect news(tab) == "Here's a new robot for the same chores, with your locked parts."
  }
}

// Unticking leaves the new waist to the dice, and only the spring can do with one battery.
fn lose_picked_battery(tab: BrowserTab) {
  for target in ["Reach high shelves", "Change waist"] { tab.click(target) }
  swap_in(tab, :spring)
  for target in ["Change bay 2", "Chores", "Water the plants", "Parts"] { tab.click(target) }
}

test "when the picked part comes off, the form moves to the body" {
  tab = open_tab("/")
  lose_picked_battery(tab)
  expect not tab.is_visible("Change bay 2") and tab.value("Part to change") == "body"
}

test "trying on a body doesn't send the form back to a battery that had come off" {
  tab = open_tab("/")
  lose_picked_battery(tab)
  swap_in(tab, :boiler)
  expect tab.is_visible("Change bay 2") and tab.value("Part to change") == "body"
}

test "the form leaves a part only when that comes off, however the robot shrinks and grows" {
  set_time_limit(120s)
  tab = open_tab("/")
  tick_every_chore(tab)
  tab.click("Parts")
  var shown: Text = each("bay_3", "bay_5", "arm_3", "hand_6", "hat"), rng = random.new(shown.size)
  tab.type("Part to change", shown)

  var buttons = List.filled(10, "Undo") + List.filled(10, "Redo")
  for _ in 0..10 { buttons.push(["Undo", "Undo", "Regrow"][rng.below(3)]) }
  for button in buttons {
    tab.click(button)
    if tab.count(css(".portrait [data-place={shown}]")) == 0 { shown = "body" }
    expect tab.value("Part to change") == shown
  }
}

test "pressing the part that's fitted says so, in place of a refusal, and isn't a step" {
  tab = open_tab("/?robot={pip_link}")
  tab.click("Change body")
  swap_in(tab, :boiler)
  expect tab.count(css(".refused")) == 1 and news(tab).contains("carries only")
  swap_in(tab, :egg)
  expect tab.count(css(".refused")) == 0 and news(tab) == "The Egg body is on the robot already."
  expect tab.address() == "/?robot={pip_link}" and tab.is_disabled("Undo")
}

test "a lock shows on the choices that it rules out, and locking, Undo and Redo each have news" {
  tab = open_tab("/")
  tab.click("Change left hand")
  tab.click("Lock this part")
  expect news(tab) == "The Watering can is locked, so it stays when you regrow."
  for tool in parts_of(:tool) {
    expect outcome(tab, tool)
      == [if tool == :watering_can { "On your robot" } else { "Unlock to swap" }]
  }

  tab.click("Change left arm")
  expect parts_of(:arm).filter(arm => outcome(tab, arm) == ["Clashes with a lock"])
    == [Part.noodle_arm, :bead_arm, :twig_arm, :long_arm]
  for (button, said) in [
    ("Undo", "That change has been undone."),
    ("Redo", "That change has been made again."),
    ("Unlock all", "Every part is unlocked."),
  ] {
    tab.click(button)
    expect news(tab) == said
  }
}

test "wheels that can't climb the stairs are refused for lack of room" {
  tab = open_tab("/?robot={pip_link}")
  tab.click("Change wheels")
  expect tab.count(css("#offer-boot:not(.unavailable)")) == 1
  expect parts_of(:wheel).filter(wheel => outcome(tab, wheel) == ["No room for the chores"])
    == [Part.caster, :spoked_wheel, :balloon_tire, :brush_roller]
  swap_in(tab, :caster)
  expect tab.address() == "/?robot={pip_link}"
  expect news(tab)
    == "The Button caster can't go on. There'd be no room for the parts that do all your chores. Unlock a part, or untick a chore."
}

// Swapping and locking a part on the page.
import test_tabs { BrowserTab, css, open_tab }
import ../page_helpers { drawn, listed, listed_batteries, news, outcome, swap_in }
import ../parts { Part, parts_of }
import ../sample_robots { marconi_link, pip_link }

with test_tabs

test "clicking a part in either picture offers the others of its kind" {
  tab = open_tab("/")
  tab.click(css(".portrait [data-place=hand_1]"))
  expect tab.value("Part to change") == "hand_1"
  expect tab.texts(css(".joint")) == ["Its square peg plugs into the Piston arm."]
  expect outcome(tab, :watering_can) == ["On your robot"]

  tab.click(css(".exploded [data-place=wheel_3]"))
  expect tab.value("Part to change") == "wheel_1"
  expect tab.count(css(".offers button")) == 6 and tab.count(css(".portrait .selected")) == 3
}

test "a swap that exceeds the power supply adds a battery, as its tile says it will" {
  tab = open_tab("/")
  tab.click("Change head")
  expect outcome(tab, :television)[0] == "+ Tin battery" and outcome(tab, :dome_head).is_empty()
  swap_in(tab, :television)
  expect news(tab)
    .starts_with("Swapped the Lunchbox head for the Television head. Added: Tin battery.")
  expect drawn(tab, ".portrait").count(part => part == :tin_cell) == 3
  expect drawn(tab, ".portrait") == listed(tab) and drawn(tab, ".exploded") == listed(tab)
}

test "a swap that can't be powered is refused with its reason, and changes nothing" {
  tab = open_tab("/")
  tab.click("Change base")
  tab.click("Lock this part")
  for bay in ["bay_1", "bay_3", "bay_2"] {
    tab.type("Part to change", bay)
    swap_in(tab, :potato)
  }

  before = listed(tab)
  tab.click("Change bay 4")
  expect outcome(tab, :potato) == ["Not enough power"]
  swap_in(tab, :potato)
  expect news(tab)
    == "The Potato cell can't go on. It would need 65 watts, but with every bay full the locked Tea-tray base has only 60 at best. Unlock the base."
  expect listed(tab) == before
}

fn power(tab: BrowserTab) -> Text { tab.texts(css(".gauge p"))[0] }

test "a swap that Tin batteries can't power gets a Lightning jar, as its tile says it will" {
  tab = open_tab("/?robot={pip_link}")
  before = tab.address()
  tab.click("Change hat")
  expect outcome(tab, :propeller) == ["+ Lightning jar"]
  swap_in(tab, :propeller)
  expect news(tab)
    == "Swapped the Best bow for the Dusting propeller. Added: Lightning jar. Taken off: Tin battery."
  expect listed_batteries(tab) == [Part.tin_cell, :lightning_jar]
  expect power(tab) == "Uses 83 of its 110 watts."
  expect tab.address().replace("lightning_jar", "tin_cell") == before.replace("bow", "propeller")
  tab.click("Undo")
  expect tab.address() == before
}

test "a robot that would tip with one jar, in either bay, gets two" {
  tab = open_tab("/?robot={pip_link}")
  tab.click("Change waist")
  expect outcome(tab, :mast) == ["+ 2 × Lightning jar"]
  swap_in(tab, :mast)
  expect listed_batteries(tab) == [Part.lightning_jar, :lightning_jar]
  expect power(tab) == "Uses 95 of its 140 watts."
}

test "a swap that jars would power, but that would then tip, is refused for tipping" {
  tab = open_tab("/?robot={marconi_link}")
  before = tab.address()
  tab.click("Change waist")
  expect outcome(tab, :mast) == ["Would tip over"]
  swap_in(tab, :mast)
  expect news(tab)
    == "The Telescope mast can't go on. It would tip over on the locked Saucer base. Unlock the base."
  expect tab.address() == before
}

test "a jar doesn't replace a locked battery" {
  tab = open_tab("/?robot={pip_link.replace("tin_cell", "tin_cell-locked")}")
  tab.click("Change hat")
  swap_in(tab, :propeller)
  expect news(tab)
    == "The Dusting propeller can't go on. It would need 83 watts, but with every bay full the locked Saucer base has only 80 at best. Unlock the base."
}

test "a base that's too small is refused, with the advice to choose a bigger one" {
  tab = open_tab("/")
  tab.click("Change base")
  swap_in(tab, :saucer)
  expect news(tab)
    == "The Saucer base can't go on. It would tip over on the Saucer base. Choose a bigger base."
}

test "a base that isn't locked grows before any jar is used" {
  tab = open_tab("/?robot={pip_link.replace("-locked", "")}")
  tab.click("Change hat")
  swap_in(tab, :propeller)
  expect listed(tab).has(:tea_tray) and listed_batteries(tab) == List.filled(3, Part.tin_cell)
}

test "an arm that wouldn't fit a locked tool is refused" {
  tab = open_tab("/")
  tab.click("Change left hand")
  tab.click("Lock this part")
  tab.click("Change left arm")
  swap_in(tab, :twig_arm)
  expect news(tab)
    == "The Twig arm can't go on. The Twig arm has no socket for the Watering can, and the Watering can is locked."
}

test "pressing the part that's fitted says so, in place of a refusal, and isn't a step" {
  tab = open_tab("/?robot={pip_link}")
  tab.click("Change body")
  swap_in(tab, :boiler)
  expect tab.count(css(".refused")) == 1 and news(tab).contains("carries only")
  swap_in(tab, :egg)
  expect tab.count(css(".refused")) == 0 and news(tab) == "The Egg body is on the robot already."
  expect tab.address() == "/?robot={pip_link}" and tab.is_disabled("Undo")
}

test "a lock shows on the choices that it rules out, and locking, Undo and Redo each have news" {
  tab = open_tab("/")
  tab.click("Change left hand")
  tab.click("Lock this part")
  expect news(tab) == "The Watering can is locked, so it stays when you regrow."
  for tool in parts_of(:tool) {
    expect outcome(tab, tool)
      == [if tool == :watering_can { "On your robot" } else { "Unlock to swap" }]
  }

  tab.click("Change left arm")
  expect parts_of(:arm).filter(arm => outcome(tab, arm) == ["Clashes with a lock"])
    == [Part.noodle_arm, :bead_arm, :twig_arm, :long_arm]
  for (button, said) in [
    ("Undo", "That change has been undone."),
    ("Redo", "That change has been made again."),
    ("Unlock all", "Every part is unlocked."),
  ] {
    tab.click(button)
    expect news(tab) == said
  }
}

test "wheels that can't climb the stairs are refused for lack of room" {
  tab = open_tab("/?robot={pip_link}")
  tab.click("Change wheels")
  expect tab.count(css("#offer-boot:not(.unavailable)")) == 1
  expect parts_of(:wheel).filter(wheel => outcome(tab, wheel) == ["No room for the chores"])
    == [Part.caster, :spoked_wheel, :balloon_tire, :brush_roller]
  swap_in(tab, :caster)
  expect tab.address() == "/?robot={pip_link}"
  expect news(tab)
    == "The Button caster can't go on. There'd be no room for the parts that do all your chores. Unlock a part, or untick a chore."
}

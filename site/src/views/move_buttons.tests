// The buttons on the Parts page that move a tool. selection.tests has where they are in the window.
import test_tabs { BrowserTab, css, open_tab }
import ../page_helpers { card_names, is_refused, news }
import ../places { Place }
import ../sample_robots { mittens_link, pip_link, teeterer_link }

with test_tabs

// Opens the robot, and picks the part in that place.
fn with_picked(robot: Str, place: Place) -> BrowserTab {
  tab = open_tab("/?robot={robot}")
  tab.click(css(".portrait [data-place={place.name}]"))
  tab
}

fn buttons(tab: BrowserTab) -> List<Text> { tab.texts(css(".moves button")) }

// The tool in each hand, which has to be the same in both pictures.
fn tools(tab: BrowserTab) -> List<Text> {
  expect tools_in(tab, ".portrait") == tools_in(tab, ".exploded")
  tools_in(tab, ".portrait")
}

fn tools_in(tab: BrowserTab, picture: Str) -> List<Text> {
  List.filled_by(tab.count(css("{picture} [data-place^=hand]")), i => {
    tab.attribute(css("{picture} [data-place=hand_{i + 1}]"), "data-part") else panic("no part")
  })
}

fn lines(tab: BrowserTab) -> List<Text> {
  (numbers, quantities) = (tab.texts(css(".item-number")), tab.texts(css("tbody .quantity")))
  names = tab.texts(css("tbody .part-name"))
  List.filled_by(names.size, i => "{numbers[i]}: {quantities[i]} {names[i]}")
}

test "Pip's whisk and brush trade hands in both pictures, the list and the address" {
  tab = with_picked(pip_link, :hand_1)
  expect buttons(tab) == ["Move to the right hand"]
  tab.click("Move to the right hand")
  expect news(tab)
    == "The Whizzy whisk is in the right hand now, and the Dish brush is in the left hand."

  for _ in 0..2 {
    expect tools(tab) == ["dish_brush", "whisk"]
    expect tab.texts(css(".totals")) == ["13 pieces · 15.6 kg · 76 buttons"]
    expect tab.texts(css(".blurb"))
      == ["It makes pancakes, washes the dishes and climbs the stairs."]
    expect lines(tab)[6..8] == ["7: 1 Dish brush", "8: 1 Whizzy whisk"]
    tab.reload()
  }

  for (number, picked) in [("7", "hand_1"), ("8", "hand_2")] {
    tab.click(css(".exploded .balloon", text: number))
    expect tab.value("Part to change") == picked
  }
}

test "a tool stays picked so that it can be moved back, and each move is a step to undo" {
  tab = with_picked(pip_link, :hand_1)
  tab.click("Move to the right hand")
  expect tab.value("Part to change") == "hand_2" and buttons(tab) == ["Move to the left hand"]
  expect tab.attribute(css(".portrait .selected"), "data-part") == "whisk"
  tab.click("Move to the left hand")
  expect tab.address() == "/?robot={pip_link}"

  tab.click("Undo")
  expect tools(tab) == ["dish_brush", "whisk"]
  tab.click("Undo")
  expect tools(tab) == ["whisk", "dish_brush"] and tab.is_disabled("Undo")
  tab.click("Redo")
  expect tools(tab) == ["dish_brush", "whisk"]
}

test "Mittens's whisk can go to three other hands, and only two hands change" {
  tab = with_picked(mittens_link, :hand_1)
  expect buttons(tab)
    == ["Move to the right hand", "Move to the upper left hand", "Move to the upper right hand"]
  tab.click("Move to the upper left hand")
  expect tools(tab) == ["glove", "glove", "whisk", "dish_brush"]
  expect tab.texts(css(".totals")) == ["19 pieces · 22.5 kg · 101 buttons"]
  expect lines(tab)[6..9] == ["7: 2 Waving glove", "8: 1 Whizzy whisk", "9: 1 Dish brush"]
}

test "moving a glove to a hand that holds a glove changes nothing, and says why" {
  tab = with_picked(mittens_link, :hand_2)
  tab.click("Move to the upper left hand")
  expect news(tab) == "Both hands hold a Waving glove, so there's nothing to move."
  expect tab.address() == "/?robot={mittens_link}" and tab.is_disabled("Undo")
  expect tab.value("Part to change") == "hand_2" and tab.is_focused("Move to the upper left hand")
}

test "no other kind of part has a button to move it" {
  tab = with_picked(pip_link, :hand_1)
  expect buttons(tab).size == 1
  for place in ["hat", "arm_1", "bay_1", "base", "wheel_1", "waist", "body", "head"] {
    tab.type("Part to change", place)
    expect tab.value("Part to change") == place and buttons(tab) == []
  }
}

// A card's left hand is drawn mirrored.
fn cards_with_whisk_on_left(tab: BrowserTab) -> List<Int> {
  List
    .filled_by(card_names(tab).size, i => i + 1)
    .filter(card => tab.count(css("#card-{card} [data-part=whisk][transform*='scale(-1']")) == 1)
}

test "a move leaves a kept robot alone, and makes another one to keep" {
  tab = with_picked(pip_link, :hand_1)
  tab.click("Keep this robot")
  tab.click("Move to the right hand")
  expect cards_with_whisk_on_left(tab) == [1]
  tab.click("Keep this robot")
  expect card_names(tab) == ["Pip", "Pip"] and cards_with_whisk_on_left(tab) == [1]
  expect tab.texts(css(".family-totals")) == ["26 pieces · 31.2 kg · 152 buttons"]
}

test "one Undo takes back the arms and the base that a move has changed" {
  (address, change) = each(("/", "arm_2-piston_arm"), ("/?robot={teeterer_link}", "base-tea_tray"))
  tab = open_tab(address)
  before = tab.address()
  tab.click("Change left hand")
  tab.click("Move to the right hand")
  expect tab.address().contains(change) and not before.contains(change)
  tab.click("Undo")
  expect tab.address() == before and tab.is_disabled("Undo")
}

test "a locked tool stays in its hand, and stays picked, until it's unlocked" {
  tab = with_picked(pip_link, :hand_1)
  tab.click("Lock this part")
  tab.click("Move to the right hand")
  expect is_refused(tab, "The Whizzy whisk is locked. Unlock it first.")
  expect tools(tab) == ["whisk", "dish_brush"] and tab.value("Part to change") == "hand_1"
  tab.click("Lock this part")
  tab.click("Move to the right hand")
  expect tools(tab) == ["dish_brush", "whisk"]
}

test "a move shifts a Tin battery to the other bay without a word, to keep the robot upright" {
  tab = with_picked(
    "mint.base-saucer-locked.wheel_1-caster.wheel_2-caster.bay_1-tin_cell.waist-swivel.body-egg.arm_1-twig_arm.arm_2-bead_arm.hand_1-glove.hand_2-mister.head-box_head.hat-antenna",
    :hand_1,
  )
  tab.click("Move to the right hand")
  expect tab.address().contains(".wheel_2-caster.bay_2-tin_cell.waist-")
  totals = tab.texts(css(".totals"))[0]
  expect totals.starts_with("12 pieces") and totals.ends_with(" 60 buttons")
  expect news(tab)
    == "The Waving glove is in the right hand now, and the Plant mister is in the left hand."
}

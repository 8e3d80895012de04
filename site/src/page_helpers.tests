// What the tests of the page share. screen_helpers.tests has what's in sight.
import test_tabs { BrowserTab, css, open_tab }
import ./art/paint { Paint }
import ./character { Character }
import ./chores { Chore }
import ./parts { Part }
import ./printer { Printer }
import ./sample_robots { marconi_link, pip_link }
import ./saving

// The parts that are in a picture, in the order of parts.stet, and once for each time that they're
// drawn.
pub fn drawn(tab: BrowserTab, picture: Str) -> List<Part> {
  Part.all.flat_map(part => List.filled(tab.count(css("{picture} [data-part={part.name}]")), part))
}

// The parts that the list names, in the same form as `drawn` gives them.
pub fn listed(tab: BrowserTab) -> List<Part> {
  parts_named(tab.texts(css("tbody .part-name")), tab.texts(css("tbody .quantity")))
}

pub fn listed_batteries(tab: BrowserTab) -> List<Part> {
  listed(tab).filter(part => part.kind() == :battery)
}

pub fn parts_named(names: [Text], quantities: [Text]) -> List<Part> {
  var parts = List<Part>()
  for i, name in names {
    part = Part.all.first_where(known => known.label == name) else panic("{name} isn't a part")
    parts += List.filled(quantities[i].to_int() else panic("that isn't a quantity"), part)
  }

  parts.sorted_by(part => Int(part))
}

pub fn is_styled(tab: BrowserTab, selector: Str, wanted: Str) -> Bool {
  tab.attribute(css(selector), "style") is some(style) and style.contains(wanted)
}

// A part's tile on the Parts page, as a target to click.
pub fn choice(part: Part) -> Text { css("[data-offer={part.name}]") }

pub fn swap_in(tab: BrowserTab, part: Part) { tab.click(choice(part)) }

// What a part's tile says would come of swapping it in.
pub fn outcome(tab: BrowserTab, part: Part) -> List<Text> {
  tab.texts(css("[data-offer={part.name}] .outcome"))
}

pub fn tick_every_chore(tab: BrowserTab) {
  for chore in Chore.all {
    if not tab.is_checked(chore.label) { tab.click(chore.label) }
  }
}

// The widest base and large tools, with the lowest waist, head and hat.
pub fn link_to_sprawling(body: Part, arm: Part) -> Text {
  wheels = List.filled_by(5, i => "wheel_{i + 1}-caster")
  batteries = List.filled_by(8, i => "bay_{i + 1}-tin_cell")
  limbs = List.filled_by(body.shoulders(), i => "arm_{i + 1}-{arm.name}.hand_{i + 1}-bone_rod")
  frame = "base-barge.waist-swivel.body-{body.name}.head-box_head.hat-bow"
  "/?robot=mint.{frame}.{(wheels + batteries + limbs).join(".")}"
}

// Benny, Pip and Marconi are kept, and Benny is on the page.
pub fn with_three_kept() -> BrowserTab {
  tab = open_tab("/")
  tab.click("Keep this robot")
  for robot in [pip_link, marconi_link] {
    tab.visit("/?robot={robot}")
    tab.click("Keep this robot")
  }

  tab.visit("/")
  tab
}

// A new visit, in a browser that has these lines saved.
pub fn with_saved(lines: [Text]) -> BrowserTab {
  tab = open_tab("/")
  tab.store(:unsent, saving.key, lines.join("\n"))
  tab.reload()
  tab
}

pub fn line_for(robot: Character) -> Text { "+{character.write(robot)}" }

pub fn card_names(tab: BrowserTab) -> List<Text> { tab.texts(css(".kept h3")) }

pub fn news(tab: BrowserTab) -> Text { tab.texts(css(".news"))[0] }

pub fn is_refused(tab: BrowserTab, reason: Str) -> Bool {
  tab.count(css(".refused")) == 1 and news(tab).contains(reason)
}

pub fn is_painted(tab: BrowserTab, picture: Str, paint: Paint) -> Bool {
  tab.count(css("{picture} [data-part] path[fill='{paint.coat}']")) > 0
}

// Stands in for the print dialog, so that a test can count the times that it's opened.
pub data FakePrinter {}

pub FakePrinter is Printer {
  fn print(self) {}
}

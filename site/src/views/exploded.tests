import random
import test_tabs { BoundingBox, BrowserTab, css, open_tab, wait }
import ../chores { Chore }
import ../page_helpers { drawn, is_styled, link_to_sprawling, listed }
import ../parts { Part }
import ../screen_helpers { widths }

with test_tabs

test "each piece has a balloon with the number of its line" {
  tab = open_tab("/")
  expect tab.texts(css(".balloon")).join(" ") == "1 2 2 2 3 3 4 5 6 7 8 9 10 11"
  expect tab.texts(css(".item-number")).join(" ") == "1 2 3 4 5 6 7 8 9 10 11"
  expect drawn(tab, ".exploded") == listed(tab)
}

test "the robot goes together step by step, and comes apart again" {
  tab = open_tab("/")
  tab.click("Put it together")
  expect tab.texts(css(".instruction")) == ["Step 1 of 11. Start with the Tea-tray base."]
  wait(1s)
  tab.click("Pause")
  wait(5s)
  expect tab.texts(css(".instruction"))
    == ["Step 2 of 11. Plug 3 × Buggy wheel into the Tea-tray base."]

  tab.click("Put it together")
  wait(20s)
  expect tab.texts(css(".instruction"))
    == ["Step 11 of 11. Plug the Bobble antenna into the Lunchbox head."]
  expect tab.texts(css(".balloon")) == ["11"]

  tab.click("Pull it apart")
  expect tab.count(css(".exploded .balloon")) == 14
}

test "moving the slider or changing the robot stops the assembly" {
  tab = open_tab("/")
  tab.click("Put it together")
  tab.type("Assembly step", "8")
  wait(5s)
  expect tab.texts(css(".instruction"))
    == ["Step 8 of 11. Plug the Watering can into the Piston arm."]

  tab.click("Put it together")
  tab.click("Play music")
  wait(5s)
  expect tab.value("Assembly step") == "0" and tab.is_visible("Put it together")
}

test "a left-hand tool is drawn at its wrist and mirrored, and two gaps out when exploded" {
  tab = open_tab("/")
  expect is_styled(tab, ".portrait [data-place=hand_1]", "translate(-152px, -236px)")
  expect is_styled(tab, ".exploded [data-place=hand_1]", "translate(-244px, -328px)")
  expect tab.attribute(css(".portrait [data-place=hand_1] > g"), "transform") == "scale(-1 1)"
  expect tab.attribute(css(".portrait [data-place=hand_2] > g"), "transform") is none

  tab.type("Assembly step", "8")
  expect is_styled(tab, ".exploded [data-place=hand_1]", "translate(-152px, -236px)")
}

// What shows of the exploded view, on the screen or on paper. The pieces and balloons are measured
// from the picture's own corner, in whole pixels.
data Sight { pieces: List<BoundingBox>, balloons: List<BoundingBox>, numbers: Text, caption: Text }

const figure = "figure:not(.portrait)"

fn look(tab: BrowserTab) -> Sight {
  Sight {
    pieces: boxes_in_picture(tab, ".piece"),
    balloons: boxes_in_picture(tab, ".balloon"),
    numbers: tab.texts(css("{figure} .balloon")).join(" "),
    caption: tab.texts(css("{figure} .instruction")).join(" "),
  }
}

fn boxes_in_picture(tab: BrowserTab, selector: Str) -> List<BoundingBox> {
  frame = tab.bounding_box(css("{figure} .picture"))
  tab.bounding_boxes(css("{figure} {selector}")).map(box => BoundingBox {
    x: (box.x - frame.x).round(),
    y: (box.y - frame.y).round(),
    width: box.width.round(),
    height: box.height.round(),
  })
}

// Prints as the browser's own command does, and checks that nothing is cut off.
fn printout(tab: BrowserTab) -> Sight {
  tab.set_printing(true)
  sight = look(tab)
  frame = tab.bounding_box(css("{figure} .picture"))
  for box in sight.pieces + sight.balloons {
    expect 0.0 <= box.x <= frame.width - box.width and 0.0 <= box.y <= frame.height - box.height
  }

  tab.set_printing(false)
  sight
}

test "a robot that has been put together is printed apart, and stays together on the screen" {
  tab = open_tab("/")
  wait(1s)
  apart = printout(tab)
  expect apart.pieces.size == 14 and apart.numbers == "1 2 2 2 3 3 4 5 6 7 8 9 10 11"
  expect apart.caption == "The numbers show the order of assembly, and match the parts list."

  tab.click("Put it together")
  wait(11s)
  expect printout(tab) == apart
  expect look(tab).caption.starts_with("Step 11 of 11.")
}

test "a half-built robot that has been zoomed in on is printed whole" {
  tab = open_tab("/")
  wait(1s)
  apart = printout(tab)
  tab.type("Assembly step", "5")
  for _ in 0..2 { tab.click("Zoom in") }
  wait(1s)
  expect printout(tab) == apart
}

test "the Print button prints a half-built robot whole, and leaves the screen as it was" {
  tab = open_tab("/")
  wait(1s)
  apart = printout(tab)
  tab.type("Assembly step", "5")
  tab.click("Zoom in")
  wait(1s)
  (on_screen, words) = (look(tab), tab.screen())
  tab.click("Print")
  expect printout(tab) == apart
  wait(1s)
  expect look(tab) == on_screen and tab.screen() == words
}

type Play = assemble | step(u8) | zoom_in | pan | regrow | toggle(Chore) | lock | sort | pause

fn random_plays(seed: Int) -> List<Play> {
  var rng = random.new(seed), plays = List<Play>()
  for _ in 0..8 {
    kinds: List<Play> = [
      :assemble,
      :step(u8(rng.below(256))),
      :zoom_in,
      :pan,
      :regrow,
      :toggle(Chore.all[rng.below(Chore.all.size)]),
      :lock,
      :sort,
      :pause,
    ]

    plays.push(kinds[rng.below(kinds.size)])
  }

  plays
}

fn play(tab: BrowserTab, move: Play) {
  match move {
    :assemble => tab.click(css(".steps button"))
    :step(step) => tab.type("Assembly step", "{Int(step) % (tab.count(css(".item-number")) + 1)}")
    :zoom_in => tab.press_in(css(".exploded [tabindex='0']"), "+")
    :pan => tab.press_in(css(".exploded [tabindex='0']"), "up")
    :regrow => tab.click("Regrow")
    :toggle(chore) => {
      tab.click("Chores")
      tab.click(chore.label)
    }
    :lock => {
      tab.click("Parts")
      tab.click("Lock this part")
    }
    :sort => tab.click("Qty")
    :pause => wait(2s)
  }
}

// Each line's number, once for each of its pieces.
fn listed_numbers(tab: BrowserTab) -> List<Text> {
  var numbers = List<Text>()
  quantities = tab.texts(css("tbody .quantity"))
  for i, number in tab.texts(css(".item-number")) {
    numbers += List.filled(quantities[i].to_int() else panic("that isn't a quantity"), number)
  }

  numbers.sorted()
}

fn check_printing_after(plays: [Play]) {
  tab = open_tab("/")
  tab.set_frame_rate(4)
  for move in plays { play(tab, move) }

  // The pieces may still be moving.
  printed = printout(tab)
  expect printed.numbers.words().map(number => "{number}").sorted() == listed_numbers(tab)
  expect printed.pieces.size == listed(tab).size

  wait(21s)
  on_screen = look(tab)
  expect printout(tab) == printed
  wait(1s)
  expect look(tab) == on_screen

  tab.reload()
  wait(1s)
  expect printout(tab) == printed
}

test "any play leaves the printout as a new visit's, and printing leaves the screen as it was" {
  set_time_limit(240s)
  check_printing_after(random_plays(each(0..12)))
}

test "the largest robot is printed whole, straight after a change and in the middle of playing" {
  set_time_limit(120s)
  largest = Chore.all[2..].map(chore => Play.toggle(chore))
  check_printing_after(largest + each([], [:assemble, :pause, :zoom_in, :pan, :sort]))
}

test "the zoom buttons cover no piece or balloon" {
  set_time_limit(120s)
  body = each(Part.overalls, :washer, :dresser)
  tab = open_tab(link_to_sprawling(body, each(Part.long_arm, :twig_arm)))
  tab.set_frame_rate(4)
  expect drawn(tab, ".exploded").size == 18 + 2 * body.shoulders()
  for width in widths {
    for height in [390, 768] {
      tab.resize(width, height)
      boxes = tab.bounding_boxes(css(".exploded .piece, .exploded .balloon"))
      buttons = tab.bounding_boxes(css(".exploded .picture button"))
      expect buttons.size == 3
      expect not buttons.any(button => boxes.any(box => box.overlaps(button)))
    }
  }
}

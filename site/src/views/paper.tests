import test_tabs { BoundingBox, BrowserTab, css, open_tab }
import ../page_helpers {
  FakePrinter, drawn, line_for, listed, parts_named, with_saved, with_three_kept,
}
import ../parts { Part }
import ../printer { Printer }
import ../random_robots { crowd }
import ../sample_robots { benny, giant_link, pip_link, widest_name }
import ../screen_helpers { inset, is_inside }

with test_tabs

// The pixels between the margins of A4 and of Letter.
const papers: List<(Int, Int)> = [(718, 1046), (740, 980)]

fn printed_list(tab: BrowserTab, sheet: Str) -> List<Part> {
  parts_named(
    tab.texts(css("{sheet} .printed-list td:nth-child(2)")),
    tab.texts(css("{sheet} .printed-list td:nth-child(3)")),
  )
}

fn area(box: BoundingBox) -> F64 { box.width * box.height }

test "the ordinary Print has one sheet, for the robot on the page, and nothing of the catalog" {
  set_time_limit(120s)
  tab = with_three_kept()
  tab.click("Play music")
  parts = listed(tab)
  tab.set_printing(true)
  expect tab.texts(css("h1, h2")) == ["Benny"]
  expect printed_list(tab, ".sheet") == parts
  expect drawn(tab, ".likeness") == parts and drawn(tab, ".sheet .blueprint") == parts
  expect tab.texts(css(".printed-list tbody tr"))[0].starts_with("1 ")
  for words in ["Pip", "Marconi", "catalog", "family"] {
    expect not tab.has_text(css("body"), words)
  }
}

test "the largest robot fits a sheet of A4 or Letter, and can be read" {
  set_time_limit(120s)
  paint = each("mint", "blank")

  // The Dusting propeller has the longest name.
  robot = giant_link.replace("mint", paint).replace("gramophone", "propeller").replace(".music", "")
  tab = open_tab("/?name={widest_name}&robot={robot}")
  tab.set_printing(true)
  for (width, height) in papers {
    tab.resize(width, height)
    expect tab.count(css(".printed-list tbody tr")) == 21
    expect not tab.overflows_horizontally(
      css("html, .sheet header, .printed-list, .printed-list > div")
    )
    window = BoundingBox { x: 0.0, y: 0.0, width: F64(width), height: F64(height) }
    blocks = tab.bounding_boxes(css(".sheet > *")).map(inset)
    for at, block in blocks {
      expect is_inside(block, window) and not blocks[..at].any(other => other.overlaps(block))
    }

    for (frame, contents) in [
      (".likeness", "[data-part]"),
      (".sheet .picture", ":is(.piece, .balloon)"),
      (".printed-list", "tr"),
    ] {
      edge = tab.bounding_box(css(frame))
      expect tab.bounding_boxes(css("{frame} {contents}")).all(box => is_inside(box, edge))
    }

    // A line of 8-point type is 12 pixels high, and one of 6-point type is 9.
    expect tab.bounding_boxes(css(".printed-list span")).all(box => box.height >= 12.0)
    expect tab.bounding_boxes(css(".sheet .balloon text")).all(box => box.height >= 9.0)
  }
}

test "a robot to color in is the biggest thing on its sheet, however small it is" {
  set_time_limit(120s)
  tab = open_tab("/?robot={each(pip_link, giant_link).replace("mint", "blank")}")
  tab.set_printing(true)
  for (width, height) in papers {
    tab.resize(width, height)
    others = tab.bounding_boxes(css(".sheet > :not(.likeness)"))
    robot = tab.bounding_box(css(".likeness svg > g"))
    expect others.all(other => area(other) < area(robot) and other.height < robot.height)
    price = tab.bounding_box(css(".sheet .price"))
    expect not tab.bounding_boxes(css(".likeness [data-part]")).any(box => box.overlaps(price))
  }
}

fn headings(tab: BrowserTab) -> List<Text> {
  tab.set_printing(true)
  found = tab.texts(css("h1, h2"))
  tab.set_printing(false)
  found
}

test "the book is a cover, a sheet for each robot and the family's list"
    with Printer = FakePrinter {} {
  set_time_limit(120s)
  tab = with_three_kept()
  tab.click("Regrow")
  tab.click("Print my catalog")
  expect Printer.print.calls.size == 1
  tab.set_printing(true)
  expect tab.texts(css("h1, h2"))
    == ["My catalog", "Benny", "Pip", "Marconi", "The family's parts list"]
  for at in 1..=3 {
    (sheet, parts) = (".sheet:nth-child({at + 1})", drawn(tab, "#card-{at}"))
    expect printed_list(tab, sheet) == parts
    expect drawn(tab, "{sheet} .likeness") == parts and drawn(tab, "{sheet} .blueprint") == parts
  }

  expect tab.texts(css(".shopping-list .model")) == ["40 pieces · 55.8 kg · 256 buttons"]
  expect parts_named(tab.texts(css(".shopping-list span")), tab.texts(css(".shopping-list b")))
    == drawn(tab, ".cover")
}

test "after the book, the browser's Print and the page's both give one sheet"
    with Printer = FakePrinter {} {
  set_time_limit(120s)
  tab = with_saved([line_for(benny(given_name: "Ada"))])
  tab.click("Print my catalog")
  expect headings(tab).size == 3
  expect headings(tab) == ["Benny"]

  // This time the browser never opens its dialog.
  tab.click("Print my catalog")
  tab.click("Print")
  expect headings(tab) == ["Benny"] and Printer.print.calls.size == 3
}

test "any family fits on the cover, and its list on a sheet" with Printer = FakePrinter {} {
  set_time_limit(240s)
  tall = List.filled_by(12, i => benny(given_name: "{widest_name[2..]}{i.zero_pad(2)}"))
  tab = with_saved(each(crowd(), tall, tall[..5].list(), tall[..1].list()).map(line_for))
  tab.click("Print my catalog")
  tab.set_printing(true)
  for (width, height) in papers {
    tab.resize(width, height)
    expect not tab.overflows_horizontally(css("html, .shopping-list li, .cover .lineup p"))
    for (frame, contents) in [
      (".cover", "> *"), (".cover .family", "> *"), (".cover .lineup", "svg > g"),
      (".shopping-list", "li"),
    ] {
      edge = tab.bounding_box(css(frame))
      expect tab.bounding_boxes(css("{frame} {contents}")).all(box => is_inside(inset(box), edge))
    }
  }
}

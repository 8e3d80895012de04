import test_tabs { css, open_tab }
import ../page_helpers { FakePrinter, drawn, swap_in }
import ../printer { Printer }

with test_tabs

test "a reload and a copied link both bring back the robot, with its name, paint and locks" {
  tab = open_tab("/")
  tab.click("Make pancakes")
  tab.click("Change wheels")
  tab.click("Lock this part")
  tab.click("Paint")
  tab.click("Plum")
  tab.type("Its name", "Zoë & Co #1")
  parts = drawn(tab, ".portrait")
  tab.click("Copy link")
  expect tab.copied() is some(copied)
    and copied.starts_with("http")
    and copied.ends_with(tab.address())

  tab.reload()
  for other in [tab, open_tab(tab.address(), browser: "friend")] {
    expect drawn(other, ".portrait") == parts and other.is_checked("Make pancakes")
    expect other.texts(css(".portrait h2")) == ["Zoë & Co #1"]
    expect other.is_visible("Change wheels (locked)")
    expect other.count(css(".portrait path[fill='#ab90dd']")) > 0
  }
}

test "Back from an address with a fragment doesn't leave an older robot in the link" {
  tab = open_tab("/")
  tab.visit("{tab.address()}#portrait")
  tab.click("Regrow")
  tab.back()
  expect drawn(open_tab(tab.address(), browser: "friend"), ".portrait") == drawn(tab, ".portrait")
}

test "a broken link says so, and shows a robot that works" {
  tab = open_tab("/?robot=mint.base-barge&name={"é".repeat(40)}")
  expect tab.is_visible("That link doesn't hold a robot that works, so here's ours instead.")
  expect drawn(tab, ".portrait").size == 14
  expect tab.texts(css(".portrait h2")) == ["é".repeat(24)]
}

test "the saved file is the robot that's on the page" {
  tab = open_tab("/")
  tab.click("Change head")
  swap_in(tab, :cat_head)
  tab.click("Save as SVG")
  [file] = tab.downloads()[..] else panic("there should be one download")
  expect file.name == "Mittens.svg"
  expect file.text().contains(">1 × Kitten head<") and file.text().contains("· 91 buttons<")
}

test "Print opens the print dialog once for each press, and the other buttons never do"
    with Printer = FakePrinter {} {
  tab = open_tab("/")
  for button in ["Copy link", "Save as SVG", "Regrow"] { tab.click(button) }
  expect Printer.print.calls.is_empty()
  for presses in 1..=2 {
    tab.click("Print")
    expect Printer.print.calls.size == presses
  }
}

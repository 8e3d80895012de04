import test_tabs { BrowserTab, css, open_tab }
import ../page_helpers { tick_every_chore }
import ../screen_helpers { heights, scroll_page, widths }
import ../selection { Panel }

with test_tabs

fn covers_paperwork(tab: BrowserTab) -> Bool {
  form = tab.bounding_box(css(".order"))
  tab.bounding_boxes(css(".inspection, .parts-list")).any(box => box.overlaps(form))
}

// Returns how far down the page was at each stop where the form was over the gauges or the list.
fn overlaps_from_top_to_foot(tab: BrowserTab) -> List<F64> {
  var overlaps = List<F64>(), last_depth = -1.0
  scroll_page(tab, -10_000.0)
  loop {
    depth = -tab.bounding_box(css(".whole-page")).y
    if depth == last_depth { break }
    if covers_paperwork(tab) { overlaps.push(depth) }
    last_depth = depth
    scroll_page(tab, 300.0)
  }

  expect last_depth > 0.0
  overlaps
}

test "at the foot of a tablet's page, the form is clear of the gauges and the list" {
  set_time_limit(120s)
  tab = open_tab("/")
  for (width, height) in [
    (1024, 768), (820, 1180), (768, 1024), (844, 390), (705, 768), (1088, 768),
  ] {
    tab.resize(width, height)
    scroll_page(tab, 10_000.0)
    list = tab.bounding_box(css(".parts-list"))
    expect list.y + list.height <= F64(height)
    expect not covers_paperwork(tab)
    expect not tab.overflows_horizontally(css("html"))
  }
}

test "the Parts and Paint pages stay clear of the largest robot's gauges and list" {
  set_time_limit(120s)
  tab = open_tab("/")
  tab.resize(1024, 768)
  tick_every_chore(tab)
  for panel in ["Parts", "Paint"] {
    tab.click(panel)
    expect overlaps_from_top_to_foot(tab) == []
  }
}

test "no page of the form ever covers the gauges or the list, in any window" {
  set_time_limit(240s)
  tab = open_tab("/")
  if each(false, true) { tick_every_chore(tab) }
  tab.click(each(Panel.all).label)
  for width in widths {
    for height in heights {
      tab.resize(width, height)
      expect (width, height, overlaps_from_top_to_foot(tab)) == (width, height, [])
      expect not tab.overflows_horizontally(css("html"))
    }
  }
}

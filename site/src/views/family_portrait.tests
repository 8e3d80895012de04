import test_tabs { BoundingBox, BrowserTab, css }
import extra/data_table { Query }
import ../character { Character }
import ../layout
import ../page_helpers {
  drawn, is_painted, line_for, parts_named, swap_in, with_saved, with_three_kept,
}
import ../parts { Part }
import ../random_robots { crowd }
import ../sample_robots { benny, giant_link, pip }
import ../screen_helpers { inset, is_inside, widths }

with test_tabs

fn family_list(tab: BrowserTab) -> List<Part> {
  parts_named(tab.texts(css(".family-part")), tab.texts(css(".family-list td:nth-child(2)")))
}

fn totals(tab: BrowserTab) -> Text { tab.texts(css(".family-totals"))[0] }

fn robot_boxes(tab: BrowserTab) -> List<BoundingBox> { tab.bounding_boxes(css(".lineup svg > g")) }

test "three robots stand together, over one list and the chores that are left" {
  set_time_limit(120s)
  tab = with_three_kept()
  expect tab.texts(css(".lineup p")) == ["Benny", "Pip", "Marconi"]
  lines = tab.texts(css(".family-list tbody tr"))
  expect lines.size == 23
  for line in [
    "Tin battery 5 5.0 kg 20",
    "Climbing track 4 6.4 kg 28",
    "Lightning jar 1 2.2 kg 9",
  ] {
    expect lines.has(line)
  }

  expect totals(tab) == "40 pieces · 55.8 kg · 256 buttons"
  expect drawn(tab, ".lineup").size == 40 and drawn(tab, ".lineup") == family_list(tab)
  expect tab.texts(css(".family figcaption")) == [
    "Nobody sweeps the floor, carries the laundry, plays with the dog, finds lost socks or reads bedtime stories.",
  ]

  heights = robot_boxes(tab).map(box => box.height)
  expect heights[0] > heights[1] and heights[0] > heights[2]
}

test "the portrait and the list follow the cards, and not the robot on the page" {
  set_time_limit(120s)
  tab = with_three_kept()
  tab.click("Open Pip")
  tab.click("Change hat")
  swap_in(tab, :bowler)
  expect totals(tab).ends_with("256 buttons")
  tab.click("Replace Pip")
  expect totals(tab).ends_with("257 buttons") and drawn(tab, ".lineup") == family_list(tab)

  tab.click("Put it back")
  tab.click("Move Marconi earlier")
  tab.click("Remove Benny")
  expect tab.texts(css(".lineup p")) == ["Marconi", "Pip"]
  expect totals(tab) == "26 pieces · 33.6 kg · 167 buttons"
  expect drawn(tab, ".lineup") == family_list(tab)
}

test "a robot that can't be read is in neither the portrait nor the list" {
  tab = with_saved(["+what?", line_for(benny())])
  expect tab.texts(css(".lineup p")) == ["Benny"] and family_list(tab) == drawn(tab, ".portrait")
  tab.click("Remove Benny")
  expect tab.count(css(".family, .family-list")) == 0
}

test "a chore counts only if it's ticked, and a family that has them all is cheered" {
  tab = with_saved([])
  tab.visit("/?robot={giant_link.replace(".socks", "")}")
  tab.click("Keep this robot")
  expect tab.texts(css(".family figcaption")) == ["Nobody finds lost socks."]
  tab.click("Find lost socks")
  tab.click("Keep this robot")
  expect tab.texts(css(".family figcaption"))[0].starts_with("Hooray!")
}

test "a full family's list is on one page, and each robot has its own paint" {
  set_time_limit(120s)
  tab = with_saved(crowd().map(line_for))
  expect tab.count(css(".family-part")) > Query {}.page_size
    and drawn(tab, ".lineup") == family_list(tab)
  for at, robot in crowd() {
    expect is_painted(tab, ".lineup li:nth-child({at + 1})", robot.paint)
  }

  tab.click(css(".family-list th:nth-child(2) button"))
  expect drawn(tab, ".lineup") == family_list(tab)
}

test "in any window the robots are whole, in order, at one scale and clear of each other" {
  set_time_limit(240s)
  robots = each(crowd(), crowd()[..7].list(), List.filled_by(12, i => pip_called(i)), [pip()])
  tab = with_saved(robots.map(line_for))
  heights = robots.map(robot => layout.extent(layout.lay_out(robot.design.robot.build)).height())
  for width in widths {
    tab.resize(width, 768)
    expect not tab.overflows_horizontally(css("html, .lineup p, .kept, .card-buttons button"))
    expect not tab.overflows_horizontally(css(".family-list .data-table"))
    frame = tab.bounding_box(css(".lineup"))
    (boxes, names) = (robot_boxes(tab), tab.bounding_boxes(css(".lineup p")))
    all = (boxes + names).map(inset)
    for at, box in all {
      expect is_inside(box, frame) and not all[..at].any(other => other.overlaps(box))
    }

    for at, box in boxes {
      (name, middle) = (names[at], box.x + box.width / 2.0)
      expect name.x < middle < name.x + name.width
      expect at == 0 or name.y > names[at - 1].y or name.x > names[at - 1].x

      // A measured box leaves out a part of a thick line, such as a Climbing track's belt.
      expect (box.y + box.height - name.y).abs() < 0.02 * box.height
      expect 0.97 < box.height / F64(heights[at]) / (boxes[0].height / F64(heights[0])) < 1.03
    }
  }
}

fn pip_called(number: Int) -> Character {
  Character { ..pip(), paint: :tomato, given_name: "Pip {number}" }
}

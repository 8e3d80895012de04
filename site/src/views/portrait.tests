import test_tabs { BrowserTab, css, open_tab }
import ../page_helpers { link_to_sprawling, swap_in }
import ../parts { Part }
import ../screen_helpers { heights, widths }

with test_tabs

test "the price doesn't hide a barge's last wheel" {
  tab = open_tab(link_to_sprawling(:overalls, :twig_arm))
  tab.resize(705, 768)
  wheel = tab.bounding_box(css(".portrait [data-place=wheel_5]"))
  expect wheel.x + wheel.width <= tab.bounding_box(css(".price")).x
}

fn is_piece_covered(tab: BrowserTab, picture: Str = ".portrait .picture") -> Bool {
  pieces = tab.bounding_boxes(css("{picture} [data-part]"))
  overlays = tab.bounding_boxes(css("{picture} :not(.art, .art *)"))
  overlays.any(overlay => pieces.any(piece => piece.overlaps(overlay)))
}

test "nothing that's laid over the portrait covers a piece, in any window or on paper" {
  set_time_limit(120s)
  (body, arm) = each((Part.overalls, Part.twig_arm), (:washer, :twig_arm), (:dresser, :long_arm))
  tab = open_tab(link_to_sprawling(body, arm))
  tab.set_frame_rate(4)
  for width in widths {
    for height in heights {
      tab.resize(width, height)
      expect (width, height, is_piece_covered(tab)) == (width, height, false)
    }
  }

  // These are about the widths of a sheet, upright and on its side.
  tab.set_printing(true)
  for width in [700, 1000] {
    tab.resize(width, 1000)
    expect not is_piece_covered(tab, picture: ".likeness")
  }
}

test "a robot with no name typed is named for its head" {
  tab = open_tab("/")
  tab.click("Change head")
  for (head, name) in [
    (Part.television, "Telly"),
    (:bookworm, "Professor Page"),
    (:spyglass, "Blinky"),
  ] {
    swap_in(tab, head)
    expect tab.texts(css(".portrait h2")) == [name]
  }
}

test "a model is named for its one chore, or for having none" {
  tab = open_tab("/")
  tab.click("Water the plants")
  expect tab.texts(css(".model")) == ["The Stretch-o-Matic"]
  tab.click("Reach high shelves")
  expect tab.texts(css(".model")) == ["The Loaf-o-Matic"]
}

import test_tabs { BrowserTab, css, open_tab }
import ../page_helpers { link_to_sprawling }

with test_tabs

test "the price doesn't hide a barge's last wheel" {
  tab = open_tab(link_to_sprawling(:overalls, :twig_arm))
  tab.resize(705, 768)
  wheel = tab.bounding_box(css(".portrait [data-place=wheel_5]"))
  expect wheel.x + wheel.width <= tab.bounding_box(css(".price")).x
}

import test_tabs { BrowserTab, css }
import ./parts { Part }

// The parts that are in a picture, in the catalog's order, and once for each time that they're
// drawn.
pub fn drawn(tab: BrowserTab, picture: Str) -> List<Part> {
  Part.all.flat_map(
    part => List.filled(tab.count(css("{picture} .piece[data-part={part.name}]")), part)
  )
}

// The parts that the list names, in the same form as `drawn` gives them.
pub fn listed(tab: BrowserTab) -> List<Part> {
  (names, quantities) = (tab.texts(css("tbody .part-name")), tab.texts(css("tbody .quantity")))
  var parts = List<Part>()
  for i, name in names {
    part = Part.all.first_where(known => known.label == name) else panic("{name} isn't a part")
    parts += List.filled(quantities[i].to_int() else panic("that isn't a quantity"), part)
  }

  parts.sorted_by(part => Int(part))
}

pub fn is_styled(tab: BrowserTab, selector: Str, wanted: Str) -> Bool {
  tab.attribute(css(selector), "style") is some(style) and style.contains(wanted)
}

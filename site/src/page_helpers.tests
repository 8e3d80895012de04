import test_tabs { BrowserTab, css }
import ./parts { Part }

// The parts that are in a picture, in the catalog's order, and once for each time that they're
// drawn.
pub fn drawn(tab: BrowserTab, picture: Str) -> List<Part> {
  Part.all.flat_map(
    part => List.filled(tab.count(css("{picture} .piece[data-part={part.name}]")), part)
  )
}

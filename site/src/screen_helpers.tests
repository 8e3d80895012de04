// Where things are in the window, and whether they're in sight.
import test_tabs { BoundingBox, BrowserTab, css }

// The narrowest and lowest windows that the page is made for, some larger ones, and a width on each
// side of every change of layout. README.md lists them.
pub const widths: List<Int> = [360, 704, 705, 844, 1088, 1089, 1920]
pub const heights: List<Int> = [390, 600, 768, 1180]

// A tab that knows its size. Nothing in it glides, so it can be measured at once.
pub data Screen { tab: BrowserTab, window: BoundingBox }

pub fn screen_of(tab: BrowserTab, width: Int, height: Int) -> Screen {
  tab.set_reduced_motion(true)
  tab.resize(width, height)
  Screen { tab, window: BoundingBox { x: 0.0, y: 0.0, width: F64(width), height: F64(height) } }
}

// Each box is inside the window and all of the `frames`, and is under none of the `covers`. The
// methods below say only which of these they mean.
fn Screen.are_in_sight(
  self,
  boxes: [BoundingBox],
  frames: [BoundingBox],
  covers: [BoundingBox],
) -> Bool {
  boxes.all(box => {
    is_inside(box, @window)
      and frames.all(frame => is_inside(box, frame))
      and not covers.any(cover => cover.overlaps(box))
  })
}

fn Screen.bench(self) -> BoundingBox { @tab.bounding_box(css(".bench")) }

// The whole of the target, which has to match just once, is clear of the message bar.
pub fn Screen.shows(self, target: Str) -> Bool {
  @are_in_sight([inset(@tab.bounding_box(target))], [], [@bench()])
}

// The whole of every match is clear of the message bar and of the `covers`, and inside the
// `frames`.
pub fn Screen.shows_all(self, selector: Str, frames: Str, covers: [BoundingBox] = []) -> Bool {
  boxes = @tab.bounding_boxes(css(selector)).map(inset)
  @are_in_sight(boxes, @tab.bounding_boxes(css(frames)), covers + [@bench()])
}

pub fn Screen.shows_robot(self) -> Bool {
  @shows_all(".portrait .piece", ".portrait .picture")
    or @shows_all(".exploded .piece", ".exploded .picture")
}

// On a phone, the form scrolls under the portrait.
pub fn Screen.shows_in_form(self, selector: Str) -> Bool {
  @shows_all(selector, ".order", covers: [@tab.bounding_box(css(".portrait .picture"))])
}

pub fn Screen.shows_choices(self, selector: Str) -> Bool {
  @shows_in_form(selector) and @shows_all(selector, ".offers")
}

// The whole of whatever has the keyboard, as it should be once the page has scrolled to it.
pub fn Screen.shows_focus(self) -> Bool {
  if @tab.count(css(".order :focus")) == 1 { return @shows_in_form(":focus") }
  @shows_all(":focus", ".whole-page")
}

// Just the middle of the focused control, since Tab doesn't scroll to one that's partly in sight.
pub fn Screen.shows_middle_of_focus(self) -> Bool {
  focused = css(":is(button, input, select):focus")
  if @tab.count(focused) == 0 { return true }

  box = @tab.bounding_box(focused)
  middle = BoundingBox {
    x: box.x + box.width / 2.0,
    y: box.y + box.height / 2.0,
    width: 1.0,
    height: 1.0,
  }

  var covers = List<BoundingBox>()
  if @tab.count(css(".bench :focus")) != 1 {
    covers = @tab.bounding_boxes(css(".bench, #portrait"))
  }

  @are_in_sight([middle], [], covers)
}

// The wheel is turned over the message bar, which is always in the window.
pub fn scroll_page(tab: BrowserTab, pixels: F64) { tab.scroll_by("Regrow", 0.0, pixels) }

// The browser scrolls by whole pixels, so an edge may be out by a part of one.
pub fn inset(box: BoundingBox) -> BoundingBox {
  BoundingBox { x: box.x + 1.0, y: box.y + 1.0, width: box.width - 2.0, height: box.height - 2.0 }
}

pub fn is_inside(box: BoundingBox, frame: BoundingBox) -> Bool {
  frame.x <= box.x <= frame.x + frame.width - box.width
    and frame.y <= box.y <= frame.y + frame.height - box.height
}

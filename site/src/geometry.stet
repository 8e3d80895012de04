// Points and boxes in the drawing's units. As in SVG, y grows downward.

pub data Point { x: Int, y: Int }

pub const origin = Point { x: 0, y: 0 }

pub fn Point.plus(self, other: Point) -> Point { Point { x: @x + other.x, y: @y + other.y } }

pub fn Point.times(self, factor: Int) -> Point { Point { x: @x * factor, y: @y * factor } }

pub fn Point.shrunk(self, factor: Int) -> Point { Point { x: @x / factor, y: @y / factor } }

pub fn Point.mirrored(self) -> Point { Point { x: -@x, y: @y } }

pub data Bounds { left: Int, top: Int, right: Int, bottom: Int }

pub fn Bounds.width(self) -> Int { @right - @left }

pub fn Bounds.height(self) -> Int { @bottom - @top }

pub fn Bounds.middle(self) -> Point { Point { x: (@left + @right) / 2, y: (@top + @bottom) / 2 } }

pub fn Bounds.moved(self, step: Point) -> Bounds {
  Bounds {
    left: @left + step.x,
    top: @top + step.y,
    right: @right + step.x,
    bottom: @bottom + step.y,
  }
}

pub fn Bounds.widened(self, margin: Int) -> Bounds {
  Bounds {
    left: @left - margin,
    top: @top - margin,
    right: @right + margin,
    bottom: @bottom + margin,
  }
}

pub fn Bounds.mirrored(self) -> Bounds { Bounds { ..self, left: -@right, right: -@left } }

// The smallest box that holds the origin and all of `boxes`.
pub fn enclose(boxes: [Bounds]) -> Bounds {
  claim every box in boxes {
    result.left <= box.left
      and result.top <= box.top
      and box.right <= result.right
      and box.bottom <= result.bottom
  }

  claim result.bottom >= 0
    and (result.bottom == 0 or any box in boxes { box.bottom == result.bottom })

  var all = Bounds { left: 0, top: 0, right: 0, bottom: 0 }
  for box in boxes {
    all.left = min(all.left, box.left)
    all.top = min(all.top, box.top)
    all.right = max(all.right, box.right)
    all.bottom = max(all.bottom, box.bottom)
  }

  all
}

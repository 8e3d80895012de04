// Fits a robot of any size into a picture.
import ./geometry { Bounds }

// Both pictures are this many units across and down.
pub const stage_size = 600

// Where the robot's origin goes in the picture, and how large it's drawn.
pub data Framing { x: F64, y: F64, scale: F64 }

// The line that the wheels stand on in the portrait.
pub const floor = 556

// The robot's middle stays in the middle, however lopsided it is. A small one isn't blown up to
// fill the picture, so that a large one looks large.
pub fn on_floor(extent: Bounds) -> Framing { standing(extent, min(1.0, largest_scale(extent))) }

// A robot that's to be colored in is blown up, though.
pub fn filling_floor(extent: Bounds) -> Framing { standing(extent, largest_scale(extent)) }

fn largest_scale(extent: Bounds) -> F64 {
  half_width = F64(max(-extent.left, extent.right))
  min(284.0 / half_width, 530.0 / F64(extent.height()))
}

fn standing(extent: Bounds, scale: F64) -> Framing {
  Framing { x: F64(stage_size / 2), y: F64(floor) - F64(extent.bottom) * scale, scale }
}

pub fn centered(extent: Bounds) -> Framing {
  half_width = F64(max(-extent.left, extent.right))
  scale = min(290.0 / half_width, 576.0 / F64(extent.height()))
  Framing { x: F64(stage_size / 2), y: F64(stage_size / 2) - F64(extent.middle().y) * scale, scale }
}

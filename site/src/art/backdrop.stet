// The scenery behind the portrait.
import ../staging { floor, stage_size }
import ./shapes { Drawing, Shape, blob, line, oval, rect, ring }

// The scenery goes on past the sides of the picture, which a phone shows in a wider frame.
const overhang = 600

fn sparkle(x: Int, y: Int, size: Int) -> Shape {
  (far, near) = (size, -size)
  blob(
    "M{x} {y - size}q0 {far} {far} {far}q{near} 0 {near} {far}q0 {near} {near} {near}q{far} 0 {far} {near}z",
    :white,
  ).flat()
}

pub fn backdrop() -> Drawing {
  horizon = floor - 34
  width = stage_size + 2 * overhang
  [rect(-overhang, 0, width, stage_size, 0, :sky).flat()]
    + ring([blob("M0 0L-96-1000H96Z", :ray).flat()], stage_size / 2, 290, 16)
    + [sparkle(62, 168, 16), sparkle(104, 70, 10), sparkle(538, 400, 14), sparkle(70, 420, 10)]
    + [
      rect(-overhang, horizon, width, stage_size - horizon, 0, :cream).flat(),
      line("M{-overhang} {horizon}h{width}"),
    ]
    + [oval(stage_size / 2, floor, 190, 15, :sky).flat()]
}

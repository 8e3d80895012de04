// The scenery behind the portrait.
import ../staging { floor, stage_size }
import ./shapes { Drawing, Shape, blob, line, oval, rect, ring }

fn sparkle(x: Int, y: Int, size: Int) -> Shape {
  (far, near) = (size, -size)
  blob(
    "M{x} {y - size}q0 {far} {far} {far}q{near} 0 {near} {far}q0 {near} {near} {near}q{far} 0 {far} {near}z",
    :white,
  ).flat()
}

pub fn backdrop() -> Drawing {
  horizon = floor - 34
  [rect(0, 0, stage_size, stage_size, 0, :sky).flat()]
    + ring([blob("M0 0L-44-460H44Z", :ray).flat()], stage_size / 2, 290, 16)
    + [sparkle(62, 168, 16), sparkle(104, 70, 10), sparkle(538, 400, 14), sparkle(70, 420, 10)]
    + [
      rect(0, horizon, stage_size, stage_size - horizon, 0, :cream).flat(),
      line("M0 {horizon}H{stage_size}"),
    ]
    + [oval(stage_size / 2, floor, 190, 15, :sky).flat()]
}

// Drawings of the arms. Each goes from a shoulder at the origin to a wrist that's `reach` to the
// right and `rise` higher.
import ./shapes { Drawing, circle, dot, line, placed, rect, tube }
import ../geometry { Point }

fn shoulder() -> Drawing { [circle(10, 0, 13, :trim), dot(10, 0, radius: 3)] }

// How far a steep arm's bend is tucked in, so that it clears the arm below it.
fn tuck(rise: Int) -> Int { max(rise - 60, 0) / 6 }

// The elbow hangs below the straight line, as it does when someone holds up a tray.
fn elbow(reach: Int, rise: Int) -> Point {
  Point { x: reach / 2 + rise / 16 - tuck(rise), y: 16 - rise * 2 / 5 - tuck(rise) }
}

// The point that a curved arm sets off toward.
fn sag(rise: Int) -> Point { Point { x: 52 - tuck(rise), y: 20 - 2 * tuck(rise) } }

fn cuff(reach: Int, rise: Int) -> Point { Point { x: reach - 17, y: -rise } }

// A point on a curve from the shoulder to the cuff, from 0 to `steps`.
fn along_curve(reach: Int, rise: Int, step: Int, steps: Int) -> Point {
  (low, end) = (sag(rise), cuff(reach, rise))
  (done, left) = (step, steps - step)
  x = 10 * left * left * left
    + 3 * low.x * left * left * done
    + 3 * (end.x - 32) * left * done * done
  y = 3 * low.y * left * left * done + 3 * end.y * left * done * done
  cube = done * done * done
  Point { x: x + end.x * cube, y: y + end.y * cube }.shrunk(steps * steps * steps)
}

pub fn noodle_arm(reach: Int, rise: Int) -> Drawing {
  (low, end) = (sag(rise), cuff(reach, rise))
  hose = "M10 0C{low.x} {low.y} {end.x - 32} {end.y} {end.x} {end.y}"
  tube(hose, :coat, 13) + [line(hose, ink: :cream, weight: 3)] + shoulder()
}

pub fn bead_arm(reach: Int, rise: Int) -> Drawing {
  beads = 4 + rise / 24
  List.filled_by(beads, i => {
    at = along_curve(reach, rise, i + 1, beads)
    circle(at.x, at.y, 10, if i % 2 == 0 { :cream } else { :coat })
  }) + shoulder()
}

pub fn twig_arm(reach: Int, rise: Int) -> Drawing {
  (bend, end) = (elbow(reach, rise), cuff(reach, rise))
  tube("M10 0L{bend.x} {bend.y}L{end.x} {end.y}", :metal, 5)
    + [circle(bend.x, bend.y, 8, :coat)]
    + shoulder()
}

pub fn long_arm(reach: Int, rise: Int) -> Drawing {
  end = cuff(reach, rise)
  var lattice = Drawing()
  for side in [-12, 12] {
    var path = "M10 0"
    for joint in 0..4 {
      at = Point { x: 10 + (end.x - 10) * (2 * joint + 1) / 8, y: end.y * (2 * joint + 1) / 8 }
      lean = if joint % 2 == 0 { side } else { -side }
      path.add("L{at.x + lean * rise / 160} {at.y + lean - lean * tuck(rise) / 30}")
    }

    lattice += tube("{path}L{end.x} {end.y}", if side < 0 { :steel } else { :yellow }, 4)
  }

  lattice + shoulder()
}

pub fn piston_arm(reach: Int, rise: Int) -> Drawing {
  (bend, end) = (elbow(reach, rise), cuff(reach, rise))
  tube("M{bend.x} {bend.y}L{end.x} {end.y}", :metal, 9)
    + tube("M{bend.x} {bend.y}L{(bend.x + end.x) / 2} {(bend.y + end.y) / 2}", :shade, 15)
    + tube("M10 0L{bend.x} {bend.y}", :coat, 19)
    + [circle(bend.x, bend.y, 11, :metal), dot(bend.x, bend.y, radius: 3)]
    + shoulder()
}

pub fn girder_arm(reach: Int, rise: Int) -> Drawing {
  (bend, end) = (elbow(reach, rise), cuff(reach, rise))
  upper = "M10 0L{bend.x} {bend.y}"
  tube(upper, :yellow, 15)
    + tube("M{bend.x} {bend.y}L{end.x} {end.y}", :yellow, 15)
    + [dot((14 + bend.x) / 2, bend.y / 2, radius: 3)]
    + [1, 2].map(
      i => dot(bend.x + (end.x - bend.x) * i / 3, bend.y + (end.y - bend.y) * i / 3, radius: 3)
    )
    + placed([rect(-9, -9, 18, 18, 3, :coat), dot(0, 0, radius: 3)], bend.x, bend.y, degrees: 45)
    + shoulder()
}

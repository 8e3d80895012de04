import ../exploding
import ../helpers { changed }
import ../layout { Piece }
import ../parts { parts_of }
import ../places { Place, places_of }
import ../sample_robots { gardener }
import ./pieces { drawing_of }
import ./shapes { Shape }

// An arm is a thin line across its box, so these tests follow the pen instead. Each dab is a disc
// of ink.
data Dab { x: F64, y: F64, radius: F64 }

// Takes "M10 0h-4" apart into ("M", [10, 0]) and ("h", [-4]).
fn commands(path: Str) -> List<(Char, List<F64>)> {
  var spaced = "", found = List<(Char, List<F64>)>()
  for letter in path.chars {
    spaced.add(
      if letter.is_digit() { "{letter}" } else if letter == '-' { " -" } else { " {letter} " }
    )
  }

  for word in spaced.words() {
    if word.to_float() is some(number) {
      found[found.size - 1].1.push(number)
    } else {
      found.push((Char(word[0]), []))
    }
  }

  found
}

// Points along a path. An arc is either half of a circle, or is small enough to be taken as
// straight.
fn trace_path(path: Str) -> List<(F64, F64)> {
  var points = List<(F64, F64)>()
  for (command, numbers) in commands(path) {
    (x, y) = points.last() else (0.0, 0.0)
    if command == 'M' {
      points.push((numbers[0], numbers[1]))
      continue
    }

    for step in 1..=16 {
      t = F64(step) / 16.0
      points.push(match (command, numbers[..]) {
        ('L', [to_x, to_y]) => (x + (to_x - x) * t, y + (to_y - y) * t)
        ('H', [to_x]) => (x + (to_x - x) * t, y)
        ('V', [to_y]) => (x, y + (to_y - y) * t)
        ('h', [by_x]) => (x + by_x * t, y)
        ('v', [by_y]) => (x, y + by_y * t)
        ('C', [x1, y1, x2, y2, x3, y3]) => (curve(x, x1, x2, x3, t), curve(y, y1, y2, y3, t))
        ('a', [radius, _, _, _, _, by_x, by_y]) => if by_x.abs() == 2.0 * radius {
          turn = (180.0 * t).to_radians()
          (x + by_x / 2.0 * (1.0 - turn.cos()), y + by_x / 2.0 * turn.sin())
        } else {
          (x + by_x * t, y + by_y * t)
        }
        ('z' | 'Z', []) => (x, y)
        else => panic("no arm has been drawn with a {command} before")
      })
    }
  }

  points
}

fn curve(a: F64, b: F64, c: F64, d: F64, t: F64) -> F64 {
  u = 1.0 - t
  a * u * u * u + 3.0 * b * u * u * t + 3.0 * c * u * t * t + d * t * t * t
}

fn dabs_of(shape: Shape) -> List<Dab> {
  moves = (shape.transform else "(0 0 0)").replace("(", " ").replace(")", " ")
  [dx, dy, degrees] = moves.words().filter_map(word => word.to_float())[..]
    else panic("it's been moved in some new way")
  (sin, cos) = (degrees.to_radians().sin(), degrees.to_radians().cos())
  trace_path(shape.path).map(((x, y)) => Dab {
    x: dx + x * cos - y * sin,
    y: dy + x * sin + y * cos,
    radius: F64(shape.weight) / 2.0,
  })
}

fn ink(arm: Piece) -> List<Dab> {
  side = if arm.is_mirrored() { -1.0 } else { 1.0 }
  drawing_of(arm)
    .flat_map(dabs_of)
    .map(dab => Dab { ..dab, x: F64(arm.at.x) + side * dab.x, y: F64(arm.at.y) + dab.y })
}

fn fitted_and_apart(arm: Piece) -> List<List<Dab>> {
  [ink(arm), ink(Piece { ..arm, at: arm.at.plus(exploding.pull(arm.place)) })]
}

// Lines that are closer than this look as if they touch.
const daylight = 3.0

fn are_clear(upper: [Dab], lower: [Dab]) -> Bool {
  highest = lower.map(dab => dab.y - dab.radius).min() else panic("an arm has some ink")
  near = upper.filter(dab => dab.y + dab.radius + daylight > highest)
  near.all(a => lower.all(b => (a.x - b.x).hypot(a.y - b.y) >= a.radius + b.radius + daylight))
}

test "no arm touches the one above it, in the portrait or at any step of the assembly" {
  set_time_limit(120s)
  body = each(parts_of(:body).filter(part => part.shoulders() > 2))
  places = places_of(:arm)[..body.shoulders()]
  for first in parts_of(:arm) {
    for second in parts_of(:arm) {
      // The rows take turns, so each kind of arm is tried above and below each other kind.
      arms = places.map(place => (place, if place is :arm_3 | :arm_4 { second } else { first }))
      pieces = layout.lay_out(changed(gardener(), [(Place.body, body)] + arms))
      drawn = pieces.filter(piece => piece.place.kind == :arm)
      for i in 2..drawn.size {
        for upper in fitted_and_apart(drawn[i]) {
          for lower in fitted_and_apart(drawn[i - 2]) { expect are_clear(upper, lower) }
        }
      }
    }
  }
}

// The pen that the parts are drawn with. A drawing is a list of shapes, from back to front.
import ./paint { Ink }

// How a shape moves in the portrait.
pub type Motion = still | blink | whirl | drift

// `path` and `transform` are in SVG's notation.
pub data Shape {
  path: Text,
  fill: Ink,
  stroke: Ink = :outline,
  weight: Int = 3,
  transform: Text? = none,
  motion: Motion = :still,
}

pub type Drawing = List<Shape>

pub fn blob(path: Str, fill: Ink) -> Shape { Shape { path, fill } }

pub fn line(path: Str, ink: Ink = :outline, weight: Int = 3) -> Shape {
  Shape { path, fill: :clear, stroke: ink, weight }
}

pub fn rect(x: Int, y: Int, width: Int, height: Int, radius: Int, fill: Ink) -> Shape {
  (across, down) = (width - 2 * radius, height - 2 * radius)
  arc = "a{radius} {radius} 0 0 1"
  upper = "h{across}{arc} {radius} {radius}v{down}{arc} {-radius} {radius}"
  lower = "h{-across}{arc} {-radius} {-radius}v{-down}{arc} {radius} {-radius}"
  blob("M{x + radius} {y}{upper}{lower}z", fill)
}

pub fn oval(x: Int, y: Int, across: Int, down: Int, fill: Ink) -> Shape {
  arc = "a{across} {down} 0 1 0"
  blob("M{x - across} {y}{arc} {2 * across} 0{arc} {-2 * across} 0z", fill)
}

pub fn circle(x: Int, y: Int, radius: Int, fill: Ink) -> Shape { oval(x, y, radius, radius, fill) }

pub fn dot(x: Int, y: Int, radius: Int = 2) -> Shape { circle(x, y, radius, :outline).flat() }

// A thick line that has an outline of its own.
pub fn tube(path: Str, ink: Ink, weight: Int) -> Drawing {
  [line(path, weight: weight + 6), line(path, ink: ink, weight: weight)]
}

// A highlight on something shiny.
pub fn gleam(path: Str) -> Shape { line(path, ink: :white, weight: 4) }

pub fn Shape.flat(take self) -> Shape { Shape { ..self, stroke: :clear } }

pub fn Shape.thin(take self) -> Shape { Shape { ..self, weight: 2 } }

pub fn Shape.moving(take self, motion: Motion) -> Shape { Shape { ..self, motion } }

// Turns a drawing clockwise about its origin, and then moves that to (x, y).
pub fn placed(drawing: [Shape], x: Int, y: Int, degrees: Int = 0) -> Drawing {
  drawing.map(shape => {
    Shape { ..shape, transform: "translate({x} {y}) rotate({degrees}) {shape.transform else ""}" }
  })
}

// Copies of a drawing, spread evenly round (x, y).
pub fn ring(drawing: [Shape], x: Int, y: Int, count: Size) -> Drawing {
  List.filled_by(count, i => i * 360 / count).flat_map(turn => placed(drawing, x, y, degrees: turn))
}

// A drawing and its mirror image.
pub fn pair(drawing: [Shape]) -> Drawing {
  mirrored =
    drawing.map(shape => Shape { ..shape, transform: "scale(-1 1) {shape.transform else ""}" })
  mirrored + drawing
}

pub fn star(x: Int, y: Int, fill: Ink) -> Shape {
  blob("M{x} {y - 11}l3 7 8 1-6 5 2 8-7-4-7 4 2-8-6-5 8-1z", fill).thin()
}

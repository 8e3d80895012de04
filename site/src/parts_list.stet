// The parts list and what it adds up to. It's counted from the pieces that the pictures draw.
import ./layout { Build, Piece }
import ./parts { Part }
import ./wording { kilograms }

// `number` is on the part's balloons in the exploded view, and is the step at which it's fitted.
pub data Line { number: Int, part: Part, quantity: Int }

// Each part is listed where it first comes in `pieces`.
pub fn list_parts(pieces: [Piece]) -> List<Line> {
  // Every piece is on just one line, and each line counts its pieces exactly.
  claim every piece in pieces { result.count(line => line.part == piece.part) == 1 }
  claim every line in result {
    1 <= line.quantity == pieces.count(piece => piece.part == line.part)
  }

  claim every i, line in result { line.number == i + 1 }

  var lines = List<Line>()
  for piece in pieces {
    if lines.any(line => line.part == piece.part) { continue }
    quantity = pieces.count(other => other.part == piece.part)
    lines.push(Line { number: lines.size + 1, part: piece.part, quantity })
  }

  lines
}

pub fn price(build: Build) -> Int { build.values().sum(part => part.price) }

pub fn totals(lines: [Line]) -> Text {
  pieces = lines.sum(line => line.quantity)
  grams = lines.sum(line => line.quantity * line.part.grams)
  buttons = lines.sum(line => line.quantity * line.part.price)
  "{pieces} pieces · {kilograms(grams)} · {buttons} buttons"
}

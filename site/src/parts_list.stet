// The parts list. It's counted from the same pieces that the pictures are drawn from.
import ./layout { Piece }
import ./parts { Part }

// `number` is on the part's balloons in the exploded view, and is the step at which it's fitted.
pub data Line { number: Int, part: Part, quantity: Int }

// Each part is listed where it first comes in `pieces`.
pub fn list_parts(pieces: [Piece]) -> List<Line> {
  // Every piece is on just one line, and each line counts its pieces exactly.
  claim every piece in pieces { result.count(line => line.part == piece.part) == 1 }
  claim every line in result {
    1 <= line.quantity == pieces.count(piece => piece.part == line.part)
  }

  claim every i, line in result { line.number == i + 1 }

  var lines = List<Line>()
  for piece in pieces {
    if lines.any(line => line.part == piece.part) { continue }
    quantity = pieces.count(other => other.part == piece.part)
    lines.push(Line { number: lines.size + 1, part: piece.part, quantity })
  }

  lines
}

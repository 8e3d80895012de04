// The exploded view: each piece is pulled out of its socket, and takes along whatever is
// plugged into it.
import ./geometry { Bounds, Point }
import ./layout { Piece }
import ./parts_list { Line }
import ./places { Place }
import ./wording

// How far a plug is pulled from its socket.
const gap = 46

pub const balloon_radius = 16

// `piece` has been moved, and `number` is that of its line in the parts list.
pub data Callout { piece: Piece, number: Int, is_fitted: Bool }

// The pieces on the list's first `steps_done` lines are fitted, and the rest are apart.
pub fn pull_apart(pieces: [Piece], lines: [Line], steps_done: Int) -> List<Callout> {
  // The drawing has the very pieces that the list counts, each with its line's number.
  claim result.size == pieces.size
  claim every i, callout in result {
    callout.piece.part == pieces[i].part and callout.piece.place == pieces[i].place
  }

  claim every callout in result {
    any line in lines {
      line.number == callout.number and line.part == callout.piece.part
    }
  }

  var callouts = List<Callout>(), shifts = Map<Place, Point>()
  for piece in pieces {
    line = lines.first_where(line => line.part == piece.part) else panic("every piece is listed")
    is_fitted = line.number <= steps_done
    carried = shifts.get(piece.place.host() else piece.place) else geometry.origin
    shift = if is_fitted { carried } else { carried.plus(pull(piece.place)) }
    shifts[piece.place] = shift
    callouts.push(Callout {
      piece: Piece { ..piece, at: piece.at.plus(shift) },
      number: line.number,
      is_fitted,
    })
  }

  callouts
}

// The way from a socket to its plug, when they're apart.
pub fn pull(place: Place) -> Point {
  outward = if place.is_on_left() { -gap } else { gap }
  match place.kind {
    :base => geometry.origin
    :wheel => Point { x: 0, y: gap }
    :arm => Point { x: outward, y: -lift(place.number) }
    :tool => Point { x: outward, y: 0 }
    else => Point { x: 0, y: -gap }
  }
}

// An upper arm is lifted too, until it's clear of the arm, the tool and the balloon below it.
table lift(arm_number: Int) -> Int {
  1..=2 => 0
  3..=4 => 24
  else  => 112
}

// A numbered balloon, and the point on its piece that it's tied to. Both are measured from the
// plug.
pub data Balloon { at: Point, tied_to: Point }

// Each kind of part has its balloon on a side where there's never another part.
pub fn balloon_for(piece: Piece) -> Balloon {
  Bounds { left, top, right, bottom } = piece.outline()
  ((x, y), (away_x, away_y)) = match piece.place.kind {
    :base => ((left + 14, bottom / 2), (-44, 0))
    :wheel => ((0, bottom - 6), (0, 32))
    :battery => ((0, top + 4), (0, -28))
    :waist => ((-12, top + 8), (-18, -30))
    :body => ((-30, top + 14), (-24, -38))
    :arm => ((right - 8, -piece.rise), (22, -36))
    :tool => ((right / 2, 0), (right / 2 + 24, 0))
    :head => ((30, top + 20), (34, -38))
    :hat => ((0, top / 3), (left - 28, top / 3))
  }

  tied_to = Point { x, y }
  at = Point { x: x + away_x, y: y + away_y }
  if piece.is_mirrored() {
    Balloon { at: at.mirrored(), tied_to: tied_to.mirrored() }
  } else {
    Balloon { at, tied_to }
  }
}

pub fn balloon_bounds(piece: Piece) -> Bounds {
  Point { x, y } = piece.at.plus(balloon_for(piece).at)
  Bounds { left: x, top: y, right: x, bottom: y }.widened(balloon_radius)
}

// The room that the pieces and their balloons take when everything is apart.
pub fn extent(pieces: [Piece], lines: [Line]) -> Bounds {
  apart = pull_apart(pieces, lines, 0).map(callout => callout.piece)
  geometry.enclose(apart.map(piece => piece.bounds()) + apart.map(balloon_bounds))
}

// What to do with the parts on one line of the list.
pub fn instruction(line: Line, pieces: [Piece]) -> Text {
  seats = pieces.filter(piece => piece.part == line.part).filter_map(piece => piece.place.host())
  hosts =
    Set.of(pieces.filter(piece => seats.has(piece.place)).map(piece => "the {piece.part.label}"))
  if hosts.is_empty() { return "Start with the {line.part.label}." }

  what = if line.quantity == 1 { "the" } else { "{line.quantity} ×" }
  "Plug {what} {line.part.label} into {wording.listed(hosts.keys())}."
}

// The exploded view: each piece is pulled out of its socket, and takes along whatever is
// plugged into it.
import ./geometry { Bounds, Point }
import ./layout { Build, Piece, Room }
import ./parts { Part }
import ./parts_list { Line }
import ./places { Place }
import ./robot { Robot, is_assembled }
import ./wording

part proofs/exploding

// How far a plug is pulled from its socket.
const gap = 46

pub const balloon_radius = 16

// `piece` has been moved, and `number` is that of its line in the parts list.
pub data Callout { piece: Piece, number: Int, is_fitted: Bool }

// The pieces on the list's first `steps_done` lines are fitted, and the rest are apart.
pub fn pull_apart(pieces: [Piece], lines: [Line], steps_done: Int) -> List<Callout> {
  // The drawing has the very pieces that the list counts, each with its line's number.
  claim result.size == pieces.size
  claim every i, callout in result {
    callout.piece.part == pieces[i].part and callout.piece.place == pieces[i].place
  }

  claim every callout in result {
    any line in lines {
      line.number == callout.number and line.part == callout.piece.part
    }
  }

  claim every i, callout in result {
    callout.piece.rise == pieces[i].rise and callout.is_fitted == (callout.number <= steps_done)
  }

  // Each piece goes along with its host, and is pulled away from it unless it has been fitted.
  claim if layout.is_in_order(pieces) {
    every i in 0..result.size { follows_its_host(pieces, result, i) }
  }

  var callouts = List<Callout>(), shifts = Map<Place, Point>()
  for done, piece in pieces {
    invariant callouts.size == done
    invariant every i, callout in callouts {
      callout.piece.place == pieces[i].place and shifts.has(callout.piece.place)
    }

    invariant if layout.is_in_order(pieces) {
      every i, callout in callouts {
        shifts.get(callout.piece.place) is some(shift)
          and callout.piece.at.x == pieces[i].at.x + shift.x
          and callout.piece.at.y == pieces[i].at.y + shift.y
      }
    }

    invariant if layout.is_in_order(pieces) {
      every i in 0..done { follows_its_host(pieces, callouts, i) }
    }

    line = lines.first_where(line => line.part == piece.part) else panic("every piece is listed")
    is_fitted = line.number <= steps_done
    carried = shifts.get(piece.place.host() else piece.place) else geometry.origin
    shift = if is_fitted { carried } else { carried.plus(pull(piece.place)) }
    shifts[piece.place] = shift
    callouts.push(Callout {
      piece: Piece { ..piece, at: piece.at.plus(shift) },
      number: line.number,
      is_fitted,
    })
  }

  callouts
}

spec fn follows_its_host(pieces: [Piece], callouts: [Callout], i: Int) -> Bool {
  require 0 <= i < callouts.size <= pieces.size

  (was, now) = (pieces[i], callouts[i].piece)
  way = if callouts[i].is_fitted { geometry.origin } else { pull(was.place) }
  (was.place != :base or now.at == was.at) and every host in 0..i {
    if was.place.host() == pieces[host].place {
      now.at.x - callouts[host].piece.at.x == was.at.x - pieces[host].at.x + way.x
        and now.at.y - callouts[host].piece.at.y == was.at.y - pieces[host].at.y + way.y
    }
  }
}

// The way from a socket to its plug, when they're apart.
pub fn pull(place: Place) -> Point {
  outward = if place.is_on_left() { -gap } else { gap }
  match place.kind {
    :base => geometry.origin
    :wheel => Point { x: 0, y: gap }
    :arm => Point { x: outward, y: -lift(place.number) }
    :tool => Point { x: outward, y: 0 }
    else => Point { x: 0, y: -gap }
  }
}

// An upper arm is lifted too, until it's clear of the arm, the tool and the balloon below it.
table lift(arm_number: Int) -> Int {
  1..=2 => 0
  3..=4 => 24
  else  => 112
}

// A numbered balloon, and the point on its piece that it's tied to. Both are measured from the
// plug.
pub data Balloon { at: Point, tied_to: Point }

// Each kind of part has its balloon on a side where there's never another part.
pub fn balloon_for(piece: Piece) -> Balloon {
  claim never panics

  Bounds { left, top, right, bottom } = piece.outline()
  ((x, y), (away_x, away_y)) = match piece.place.kind {
    :base => ((left + 14, bottom / 2), (-44, 0))
    :wheel => ((0, bottom - 6), (0, 32))
    :battery => ((0, top + 4), (0, -28))
    :waist => ((-12, top + 8), (-16, -30))
    :body => ((-30, top + 14), (-24, -38))
    :arm => ((right - 8, -piece.rise), (22, -36))
    :tool => ((right / 2, 0), (right / 2 + 24, 0))
    :head => ((30, top + 20), (34, -38))
    :hat => ((0, top / 3), (left - 28, top / 3))
  }

  tied_to = Point { x, y }
  at = Point { x: x + away_x, y: y + away_y }
  if piece.is_mirrored() {
    Balloon { at: at.mirrored(), tied_to: tied_to.mirrored() }
  } else {
    Balloon { at, tied_to }
  }
}

pub fn balloon_bounds(piece: Piece) -> Bounds {
  claim layout.is_room(result, balloon_room(piece))

  Point { x, y } = piece.at.plus(balloon_for(piece).at)
  Bounds { left: x, top: y, right: x, bottom: y }.widened(balloon_radius)
}

// The room that the pieces and their balloons take when everything is apart.
pub fn extent(pieces: [Piece], lines: [Line]) -> Bounds {
  apart = pull_apart(pieces, lines, 0).map(callout => callout.piece)
  geometry.enclose(apart.map(piece => piece.bounds()) + apart.map(balloon_bounds))
}

// What to do with the parts on one line of the list.
pub fn instruction(line: Line, pieces: [Piece]) -> Text {
  seats = pieces.filter(piece => piece.part == line.part).filter_map(piece => piece.place.host())
  hosts =
    Set.of(pieces.filter(piece => seats.has(piece.place)).map(piece => "the {piece.part.label}"))
  if hosts.is_empty() { return "Start with the {line.part.label}." }

  what = if line.quantity == 1 { "the" } else { "{line.quantity} ×" }
  "Plug {what} {line.part.label} into {wording.listed(hosts.keys())}."
}

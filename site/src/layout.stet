// Where each part is once a robot has been put together. Both the drawings and the test of its
// balance go by this. The origin is the middle of the base's deck.
import ./geometry { Bounds, Point }
import ./parts { Fitting, Part }
import ./places { Place, places_of }

// The part in each place, so no socket can hold two plugs. It may be unfinished, or not work.
pub type Build = Map<Place, Part>

// Whether `build` has each of the `kept` parts, in the same place.
pub spec fn keeps(build: Build, kept: Build) -> Bool {
  every place, part in kept { build.get(place) == part }
}

// `at` is where the part's plug meets its socket. `rise` is how far an arm's wrist is above its
// shoulder, and is 0 for other parts.
pub data Piece { place: Place, part: Part, at: Point, rise: Int }

// `at` is measured from its part's own plug, before any mirroring.
pub data Socket { place: Place, fitting: Fitting, at: Point }

// Returns the pieces in assembly order.
pub fn lay_out(build: Build) -> List<Piece> {
  // There's a piece for each part of the build, and for nothing else.
  claim every piece in result { build.get(piece.place) == piece.part }
  claim every place, _ in build {
    any piece in result { piece.place == place }
  }

  // No place comes twice, and so by `Place.host`, no piece comes before its host.
  claim every i in 1..result.size { Int(result[i - 1].place) < Int(result[i].place) }

  var pieces = List<Piece>()
  for done, place in Place.all {
    invariant every earlier, _ in build {
      Int(earlier) >= done or any piece in pieces { piece.place == earlier }
    }

    part = build.get(place) else continue
    pieces.push(Piece { place, part, at: seat(pieces, place), rise: rise_at(build, place) })
  }

  pieces
}

// A part that isn't on any robot, as it's shown in the shop.
pub fn loose_piece(part: Part) -> Piece {
  place = places_of(part.kind())[0]
  Piece { place, part, at: geometry.origin, rise: if place.kind == :arm { 40 } else { 0 } }
}

// Where the socket for `place` is, among the pieces that have been fitted so far.
fn seat(fitted: [Piece], place: Place) -> Point {
  host = fitted.first_where(piece => place.host() == piece.place) else return geometry.origin
  offset = host.socket_offset(place)
  host.at.plus(if host.is_mirrored() { offset.mirrored() } else { offset })
}

// Arms and tools are drawn pointing right, and mirrored if they're on the left.
pub fn Piece.is_mirrored(self) -> Bool { @place.kind is :arm | :tool and @place.is_on_left() }

// All of this piece's sockets, whether or not they hold anything.
pub fn Piece.sockets(self) -> List<Socket> {
  Place.all.filter(place => place.host() == @place).filter_map(place => {
    Socket { place, fitting: try @part.socket(place), at: @socket_offset(place) }
  })
}

fn Piece.socket_offset(self, place: Place) -> Point {
  side = if place.is_on_left() { -1 } else { 1 }
  match place.kind {
    :wheel => Point { x: axle_x(@part, place.number), y: @part.height }
    :battery => Point { x: side * (60 + 35 * ((place.number - 1) / 2)), y: 0 }
    :arm => {
      (percent, _) = pose(@part.shoulders(), place.number)
      Point { x: side * @part.width / 2, y: -@part.height * percent / 100 }
    }
    :tool => Point { x: @part.width, y: -@rise }
    :body | :head | :hat => Point { x: 0, y: -@part.height }
    :base | :waist => geometry.origin
  }
}

// How far the outermost axles are from the middle.
pub fn half_track(base: Part) -> Int { base.width / 2 - 36 }

fn axle_x(base: Part, number: Int) -> Int {
  gaps = max(base.axles() - 1, 1)
  half_track(base) * (2 * (number - 1) - gaps) / gaps
}

// How far up the body a shoulder is, in percent, and how far its arm rises. The arms fan out, so
// that each tool has room.
table pose(shoulders: Int, number: Int) -> (Int, Int) {
  2 | 1     => (58, 6)
  2 | _     => (58, 46)
  4 | 1..=2 => (32, 0)
  4 | _     => (72, 54)
  _ | 1..=2 => (24, 0)
  _ | 3..=4 => (51, 60)
  _ | _     => (78, 120)
}

fn rise_at(build: Build, place: Place) -> Int {
  if place.kind != :arm { return 0 }
  body = build.get(:body) else return 0
  pose(body.shoulders(), place.number).1
}

// The room that the piece takes, measured from its plug and before any mirroring.
pub fn Piece.outline(self) -> Bounds {
  (width, height) = (@part.width, @part.height)
  match @place.kind {
    :base | :wheel => Bounds { left: -width / 2, top: 0, right: width / 2, bottom: height }
    :arm | :tool => Bounds { left: 0, top: -@rise - height / 2, right: width, bottom: height / 2 }
    else => Bounds { left: -width / 2, top: -height, right: width / 2, bottom: 0 }
  }
}

// The room that the piece takes on the robot.
pub fn Piece.bounds(self) -> Bounds {
  (if @is_mirrored() { @outline().mirrored() } else { @outline() }).moved(@at)
}

pub fn extent(pieces: [Piece]) -> Bounds { geometry.enclose(pieces.map(piece => piece.bounds())) }

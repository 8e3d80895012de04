// Where each part is once a robot has been put together. Both the drawings and the test of its
// balance go by this. The origin is the middle of the base's deck.
import ./geometry { Bounds, Point }
import ./parts { Fitting, Part }
import ./places { Place, places_of }
import ./robot { is_assembled }

part proofs/layout

// The part in each place, so no socket can hold two plugs. It may be unfinished, or not work.
pub type Build = Map<Place, Part>

// Whether `build` has each of the `kept` parts, in the same place.
pub spec fn keeps(build: Build, kept: Build) -> Bool {
  every place, part in kept { build.get(place) == part }
}

pub spec fn is_same(one: Build, other: Build) -> Bool {
  every place: Place { one.get(place) == other.get(place) }
}

// `bare` is the build with that one part put in, or that one set of wheels.
pub spec fn is_bare_swap(bare: Build, build: Build, place: Place, part: Part) -> Bool {
  every other: Place {
    bare.get(other)
      == if other == place or (build.has(other) and other.lead() == place.lead()) {
        some(part)
      } else {
        build.get(other)
      }
  }
}

// Puts a part in, and changes nothing else to suit it. Wheels go in as a set.
pub fn with_part(take build: Build, place: Place, part: Part) -> Build {
  claim is_bare_swap(result, build, place, part)

  if place.kind == :wheel {
    for other, edit fitted in build {
      if other.kind == :wheel { fitted = part }
    }
  }

  build[place] = part
  build
}

// `at` is where the part's plug meets its socket. `rise` is how far an arm's wrist is above its
// shoulder, and is 0 for other parts.
pub data Piece { place: Place, part: Part, at: Point, rise: Rise }

pub type Rise = Int where 0 <= it <= 120

// `at` is measured from its part's own plug, before any mirroring.
pub data Socket { place: Place, fitting: Fitting, at: Point }

// How far to the right of the origin the plug in `place` is. It's in its host's socket.
pub spec fn plug_x(build: Build, place: Place) -> Int {
  decreases Int(place)

  under = place.host() else return 0
  host = build.get(under) else return 0
  side = if under.kind is :arm | :tool and under.is_on_left() { -1 } else { 1 }
  plug_x(build, under) + side * socket_offset(host, rise_at(build, under), place).x
}

// How far below the origin it is.
pub spec fn plug_y(build: Build, place: Place) -> Int {
  decreases Int(place)

  under = place.host() else return 0
  host = build.get(under) else return 0
  plug_y(build, under) + socket_offset(host, rise_at(build, under), place).y
}

// A box in a claim, where numbers have no limit.
pub spec data Room { left: Int, top: Int, right: Int, bottom: Int }

// The room that `part` takes in `place`, with its plug at (x, y). A base or a wheel hangs from its
// plug, an arm or a tool reaches sideways from it, and any other part stands on it.
pub spec fn room_at(place: Place, part: Part, x: Int, y: Int, rise: Int) -> Room {
  (width, height) = (part.width, part.height)
  match place.kind {
    :base | :wheel => Room { left: x - width / 2, top: y, right: x + width / 2, bottom: y + height }
    :arm | :tool => Room {
      left: if place.is_on_left() { x - width } else { x },
      top: y - rise - height / 2,
      right: if place.is_on_left() { x } else { x + width },
      bottom: y + height / 2,
    }
    else => Room { left: x - width / 2, top: y - height, right: x + width / 2, bottom: y }
  }
}

pub spec fn room_of(build: Build, place: Place, part: Part) -> Room {
  room_at(place, part, plug_x(build, place), plug_y(build, place), rise_at(build, place))
}

pub spec fn room_taken(piece: Piece) -> Room {
  room_at(piece.place, piece.part, piece.at.x, piece.at.y, piece.rise)
}

pub spec fn is_room(box: Bounds, room: Room) -> Bool {
  box.left == room.left
    and box.top == room.top
    and box.right == room.right
    and box.bottom == room.bottom
}

// The piece is one of the build's parts, and is where that goes when the build is put together.
pub spec fn is_in_place(piece: Piece, build: Build) -> Bool {
  build.get(piece.place) == piece.part
    and piece.at.x == plug_x(build, piece.place)
    and piece.at.y == plug_y(build, piece.place)
    and piece.rise == rise_at(build, piece.place)
}

// There's a piece for each part of the build, and for nothing else, and each plug is in its socket.
pub spec fn is_layout_of(pieces: [Piece], build: Build) -> Bool {
  (every piece in pieces { is_in_place(piece, build) })
    and (every place, _ in build {
      any piece in pieces { piece.place == place }
    })
    and is_in_order(pieces)
}

// No place comes twice, and so by `Place.host`, no piece comes before its host.
pub spec fn is_in_order(pieces: [Piece]) -> Bool {
  every later in 0..pieces.size {
    every earlier in 0..later { Int(pieces[earlier].place) < Int(pieces[later].place) }
  }
}

// Returns the pieces in assembly order.
pub fn lay_out(build: Build) -> List<Piece> {
  claim is_layout_of(result, build)

  var pieces = List<Piece>()
  for done, place in Place.all {
    invariant every earlier, _ in build {
      Int(earlier) >= done or any piece in pieces { piece.place == earlier }
    }

    part = build.get(place) else continue
    pieces.push(Piece { place, part, at: seat(pieces, place), rise: rise_at(build, place) })
  }

  pieces
}

// A part that isn't on any robot, as it's shown in the shop.
pub fn loose_piece(part: Part) -> Piece {
  place = places_of(part.kind())[0]
  Piece { place, part, at: geometry.origin, rise: if place.kind == :arm { 40 } else { 0 } }
}

// Where the socket for `place` is, among the pieces that have been fitted so far.
fn seat(fitted: [Piece], place: Place) -> Point {
  host = fitted.first_where(piece => place.host() == piece.place) else return geometry.origin
  offset = socket_offset(host.part, host.rise, place)
  host.at.plus(if host.is_mirrored() { offset.mirrored() } else { offset })
}

// Arms and tools are drawn pointing right, and mirrored if they're on the left.
pub fn Piece.is_mirrored(self) -> Bool { @place.kind is :arm | :tool and @place.is_on_left() }

// All of this piece's sockets, whether or not they hold anything.
pub fn Piece.sockets(self) -> List<Socket> {
  Place.all.filter(place => place.host() == @place).filter_map(place => {
    Socket { place, fitting: try @part.socket(place), at: socket_offset(@part, @rise, place) }
  })
}

fn socket_offset(host: Part, rise: Rise, place: Place) -> Point {
  claim never panics

  side = if place.is_on_left() { -1 } else { 1 }
  match place.kind {
    :wheel => Point { x: axle_x(host, place), y: host.height }
    :battery => Point { x: side * (60 + 35 * ((place.number - 1) / 2)), y: 0 }
    :arm => {
      (percent, _) = pose(host.shoulders(), place.number)
      Point { x: side * host.width / 2, y: -host.height * percent / 100 }
    }
    :tool => Point { x: host.width, y: -rise }
    :body | :head | :hat => Point { x: 0, y: -host.height }
    :base | :waist => geometry.origin
  }
}

// How far the outermost axles are from the middle.
pub fn half_track(base: Part) -> Int { base.width / 2 - 36 }

fn axle_x(base: Part, wheel: Place) -> Int {
  claim never panics

  gaps = max(base.axles() - 1, 1)
  half_track(base) * (2 * (wheel.number - 1) - gaps) / gaps
}

// How far up the body a shoulder is, in percent, and how far its arm rises. The arms fan out, so
// that each tool has room.
pub table pose(shoulders: Int, number: Int) -> (Int, Rise) {
  2 | 1     => (58, 6)
  2 | _     => (58, 46)
  4 | 1..=2 => (32, 0)
  4 | _     => (72, 54)
  _ | 1..=2 => (24, 0)
  _ | 3..=4 => (51, 60)
  _ | _     => (78, 120)
}

pub fn rise_at(build: Build, place: Place) -> Rise {
  if place.kind != :arm { return 0 }
  body = build.get(:body) else return 0
  pose(body.shoulders(), place.number).1
}

// The room that the piece takes, measured from its plug and before any mirroring.
pub fn Piece.outline(self) -> Bounds {
  (width, height) = (@part.width, @part.height)
  match @place.kind {
    :base | :wheel => Bounds { left: -width / 2, top: 0, right: width / 2, bottom: height }
    :arm | :tool => Bounds { left: 0, top: -@rise - height / 2, right: width, bottom: height / 2 }
    else => Bounds { left: -width / 2, top: -height, right: width / 2, bottom: 0 }
  }
}

// The room that the piece takes on the robot.
pub fn Piece.bounds(self) -> Bounds {
  claim is_room(result, room_taken(self))

  (if @is_mirrored() { @outline().mirrored() } else { @outline() }).moved(@at)
}

pub fn extent(pieces: [Piece]) -> Bounds {
  claim every piece in pieces { room_taken(piece).bottom <= result.bottom }
  claim result.bottom == 0 or any piece in pieces { room_taken(piece).bottom == result.bottom }

  geometry.enclose(pieces.map(piece => piece.bounds()))
}

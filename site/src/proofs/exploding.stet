part of exploding

// When a robot is all apart, no two of its pieces and balloons overlap.
pub proof fn nothing_is_hidden(robot: Robot, pieces: [Piece], callouts: [Callout], i: Int, j: Int) {
  require pieces == layout.lay_out(robot.build)
  require callouts == pull_apart(pieces, parts_list.list_parts(pieces), 0)
  require 0 <= i < callouts.size, 0 <= j < callouts.size

  spec one = callouts[i].piece
  spec other = callouts[j].piece
  claim are_apart(balloon_room(one), layout.room_taken(other))
  claim i == j or are_apart(layout.room_taken(one), layout.room_taken(other))
  claim i == j or are_apart(balloon_room(one), balloon_room(other))

  is_pulled_all_the_way(robot.build, pieces, callouts, i)

  // So is the other piece.
  is_pulled_all_the_way(robot.build, pieces, callouts, j)
  stays_in_its_cell(robot.build, one)
  stays_in_its_cell(robot.build, other)
  cells_are_apart(robot.build, one.place, other.place)
}

// After the last step, each piece is where it is in the portrait.
pub proof fn ends_as_the_portrait(
  robot: Robot,
  pieces: [Piece],
  lines: [Line],
  callouts: [Callout],
  i: Int,
) {
  require pieces == layout.lay_out(robot.build), lines == parts_list.list_parts(pieces)
  require callouts == pull_apart(pieces, lines, lines.size)
  require 0 <= i < callouts.size
  decreases i
  claim callouts[i].piece == pieces[i]

  if pieces[i].place != :base {
    spec host = host_index(robot.build, pieces, i)
    ends_as_the_portrait(robot, pieces, lines, callouts, host)
  }
}

spec fn are_apart(a: Room, b: Room) -> Bool {
  a.right <= b.left or b.right <= a.left or a.bottom <= b.top or b.bottom <= a.top
}

spec fn balloon_room(piece: Piece) -> Room {
  at = balloon_for(piece).at
  (x, y) = (piece.at.x + at.x, piece.at.y + at.y)
  Room {
    left: x - balloon_radius,
    top: y - balloon_radius,
    right: x + balloon_radius,
    bottom: y + balloon_radius,
  }
}

// Where the host of piece `i` comes among the pieces.
spec fn host_index(build: Build, pieces: [Piece], i: Int) -> Int {
  require is_assembled(build), layout.is_layout_of(pieces, build)
  require 0 <= i < pieces.size, pieces[i].place != :base
  claim 0 <= result < i and pieces[i].place.host() == pieces[result].place

  pieces.find_where(piece => pieces[i].place.host() == piece.place) else 0
}

// How far a place moves when every joint between it and the base is pulled apart.
spec fn drift(place: Place) -> (Int, Int) {
  side = if place.is_on_left() { -1 } else { 1 }
  match place.kind {
    :base => (0, 0)
    :wheel => (0, gap)
    :battery | :waist => (0, -gap)
    :body => (0, -2 * gap)
    :arm => (side * gap, -2 * gap - lift(place.number))
    :tool => (side * 2 * gap, -2 * gap - lift(place.number))
    :head => (0, -3 * gap)
    :hat => (0, -4 * gap)
  }
}

spec fn is_all_apart(piece: Piece, build: Build) -> Bool {
  build.get(piece.place) == piece.part
    and piece.at.x == layout.plug_x(build, piece.place) + drift(piece.place).0
    and piece.at.y == layout.plug_y(build, piece.place) + drift(piece.place).1
    and piece.rise == layout.rise_at(build, piece.place)
}

proof fn is_pulled_all_the_way(build: Build, pieces: [Piece], callouts: [Callout], i: Int) {
  require is_assembled(build), layout.is_layout_of(pieces, build)
  require 0 <= i < callouts.size == pieces.size
  require every k, callout in callouts {
    not callout.is_fitted
      and callout.piece.place == pieces[k].place
      and callout.piece.part == pieces[k].part
      and callout.piece.rise == pieces[k].rise
  }

  require every k in 0..callouts.size { follows_its_host(pieces, callouts, k) }
  decreases i
  claim is_all_apart(callouts[i].piece, build)

  if pieces[i].place != :base {
    spec host = host_index(build, pieces, i)
    is_pulled_all_the_way(build, pieces, callouts, host)
    drift_adds_up(pieces[i].place, pieces[host].place)
  }
}

proof fn drift_adds_up(place: Place, under: Place) {
  require place.host() == under
  claim drift(place).0 == drift(under).0 + pull(place).x
    and drift(place).1 == drift(under).1 + pull(place).y
}

// No piece is as far out as this.
const far = 2000

// The drawing is ruled into cells, and each place has one to itself for its piece and its balloon.
spec fn cell(build: Build, place: Place) -> Room {
  opaque
  (x, y) =
    (layout.plug_x(build, place) + drift(place).0, layout.plug_y(build, place) + drift(place).1)
  part = layout.part_in(build, place)
  rise = layout.rise_at(build, place)
  match place.kind {
    :base => Room { left: -far, top: 0, right: far, bottom: part.height }
    :wheel => Room { left: x - 36, top: y, right: x + 36, bottom: far }
    :battery => Room { left: x - 16, top: y - 92, right: x + 16, bottom: y }
    :waist => Room { left: -44, top: y - part.height - gap, right: 44, bottom: y }
    :body | :head | :hat => Room { left: -100, top: y - part.height - gap, right: 100, bottom: y }
    :arm => Room {
      left: if place.is_on_left() { x - part.width - gap } else { x },
      top: y - rise - 52,
      right: if place.is_on_left() { x } else { x + part.width + gap },
      bottom: y + 14,
    }
    :tool => Room {
      left: if place.is_on_left() { -far } else { x },
      top: y - 52,
      right: if place.is_on_left() { x } else { far },
      bottom: y + 52,
    }
  }
}

spec fn is_inside(inner: Room, outer: Room) -> Bool {
  outer.left <= inner.left
    and outer.top <= inner.top
    and inner.right <= outer.right
    and inner.bottom <= outer.bottom
}

proof fn stays_in_its_cell(build: Build, piece: Piece) {
  require is_assembled(build), is_all_apart(piece, build)
  claim is_inside(layout.room_taken(piece), cell(build, piece.place))
  claim is_inside(balloon_room(piece), cell(build, piece.place))
  claim are_apart(balloon_room(piece), layout.room_taken(piece))

  robot.is_in_its_socket(build, piece.place)
  layout.where_plug_is(build, piece.place)
}

// The cells are grouped into zones, which makes for fewer pairs to compare.
spec fn zone(build: Build, place: Place) -> Room {
  deck = layout.part_in(build, :base).height
  waist_top = -2 * gap - layout.part_in(build, :waist).height
  body_top = waist_top - gap - layout.part_in(build, :body).height
  head_top = body_top - gap - layout.part_in(build, :head).height
  match place.kind {
    :base => Room { left: -far, top: 0, right: far, bottom: deck }
    :wheel => Room { left: -far, top: deck, right: far, bottom: far }
    :battery if place.is_on_left() => Room { left: -far, top: -138, right: -44, bottom: 0 }
    :battery => Room { left: 44, top: -138, right: far, bottom: 0 }
    :waist => Room { left: -44, top: waist_top, right: 44, bottom: 0 }
    :body => Room { left: -100, top: body_top, right: 100, bottom: waist_top }
    :head => Room { left: -100, top: head_top, right: 100, bottom: body_top }
    :hat => Room { left: -100, top: -far, right: 100, bottom: head_top }
    :arm | :tool if place.is_on_left() => Room { left: -far, top: -far, right: -100, bottom: -138 }
    :arm | :tool => Room { left: 100, top: -far, right: far, bottom: -138 }
  }
}

proof fn stays_in_its_zone(build: Build, place: Place) {
  require is_assembled(build), build.has(place)
  claim is_inside(cell(build, place), zone(build, place)) by { cases place.kind }

  robot.is_in_its_socket(build, :waist)
  robot.is_in_its_socket(build, :body)
  robot.is_in_its_socket(build, place)
  layout.where_plug_is(build, place)
}

proof fn cells_are_apart(build: Build, one: Place, other: Place) {
  require is_assembled(build), build.has(one), build.has(other)
  claim one == other or are_apart(cell(build, one), cell(build, other))

  if one == other { return }
  spec is_same_side = one.is_on_left() == other.is_on_left()
  if one.kind == :wheel and other.kind == :wheel {
    wheels_are_apart(build, one, other)
  } else if one.kind == :battery and other.kind == :battery {
    batteries_are_apart(build, one, other)
  } else if one.kind is :arm | :tool and other.kind is :arm | :tool and is_same_side {
    limbs_are_apart(build, one, other)
  } else {
    stays_in_its_zone(build, one)
    stays_in_its_zone(build, other)
    robot.has_a_frame(build)
    robot.is_in_its_socket(build, :waist)
    prove are_apart(zone(build, one), zone(build, other))
  }
}

proof fn wheels_are_apart(build: Build, one: Place, other: Place) {
  require is_assembled(build), build.has(one), build.has(other)
  require one != other, one.kind == :wheel, other.kind == :wheel
  claim are_apart(cell(build, one), cell(build, other)) by {
    cases layout.part_in(build, :base).axles()
  }

  robot.is_in_its_socket(build, :base)
  layout.where_plug_is(build, one)
  layout.where_plug_is(build, other)
}

proof fn batteries_are_apart(build: Build, one: Place, other: Place) {
  require is_assembled(build), build.has(one), build.has(other)
  require one != other, one.kind == :battery, other.kind == :battery
  claim are_apart(cell(build, one), cell(build, other))

  layout.where_plug_is(build, one)
  layout.where_plug_is(build, other)
}

proof fn limbs_are_apart(build: Build, one: Place, other: Place) {
  require is_assembled(build), build.has(one), build.has(other)
  require one != other, one.is_on_left() == other.is_on_left()
  require one.kind is :arm | :tool, other.kind is :arm | :tool
  claim are_apart(cell(build, one), cell(build, other))

  if one.number == other.number {
    prove one.host() == other or other.host() == one
    if one.host() == other {
      // The first is the tool.
      tool_is_beyond_its_arm(build, one, other)
    } else {
      // The second is.
      tool_is_beyond_its_arm(build, other, one)
    }
  } else {
    stays_in_its_row(build, one)
    stays_in_its_row(build, other)
  }
}

proof fn tool_is_beyond_its_arm(build: Build, hand: Place, arm: Place) {
  require is_assembled(build), build.has(hand), hand.kind == :tool, hand.host() == arm
  claim are_apart(cell(build, hand), cell(build, arm))

  robot.is_in_its_socket(build, hand)
}

// The top and the bottom of an arm's cell and its tool's together, measured from the body's plug.
spec fn row(body: Part, number: Int) -> (Int, Int) {
  require 1 <= number <= 6

  (percent, rise) = layout.pose(body.shoulders(), number)
  shoulder = -body.height * percent / 100 - lift(number)
  (shoulder - rise - 52, max(shoulder + 14, shoulder - rise + 52))
}

proof fn stays_in_its_row(build: Build, place: Place) {
  require is_assembled(build), build.has(place), place.kind is :arm | :tool

  spec body = layout.part_in(build, :body)
  spec plug = -2 * gap - layout.part_in(build, :waist).height
  claim place.number <= body.shoulders()
  claim plug + row(body, place.number).0 <= cell(build, place).top
  claim cell(build, place).bottom <= plug + row(body, place.number).1

  layout.where_plug_is(build, place)
}

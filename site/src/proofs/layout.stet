part of layout

// A sum over a build's parts is the same as that sum over its pieces.
pub proof fn same_sum(build: Build, pieces: [Piece], figure: fn(Place, Part) -> Int) {
  require is_layout_of(pieces, build)
  claim build.entry_list().sum(entry => figure(entry.key, entry.value))
    == pieces.sum(piece => figure(piece.place, piece.part))

  spec entries = pieces.map(piece => MapEntry { key: piece.place, value: piece.part })
  prove every entry in entries + build.entry_list() {
    entries.count_of(entry) == build.entry_list().count_of(entry)
  } by {
    prove entries.has(entry) and build.entry_list().has(entry)
  }

  permutation_sum(entries, build.entry_list(), entry => figure(entry.key, entry.value))
}

pub spec fn part_in(build: Build, place: Place) -> Part { build.get(place) else Part.saucer }

// Where each kind of part is plugged in, worked out all the way from the base.
pub proof fn where_plug_is(build: Build, place: Place) {
  require is_assembled(build), build.has(place)
  decreases Int(place)

  spec base = part_in(build, :base)
  spec waist = part_in(build, :waist)
  spec body = part_in(build, :body)
  spec head = part_in(build, :head)
  spec x = plug_x(build, place)
  spec y = plug_y(build, place)
  spec side = if place.is_on_left() { -1 } else { 1 }
  spec percent = pose(body.shoulders(), place.number).0
  spec rise = pose(body.shoulders(), place.number).1
  spec shoulder = -waist.height - body.height * percent / 100
  claim if place.kind is :base | :waist { x == 0 and y == 0 }
  claim if place.kind == :wheel {
    x == axle_x(base, place) and y == base.height and place.number <= base.axles()
  }

  claim if place.kind == :battery {
    x == side * (60 + 35 * ((place.number - 1) / 2)) and y == 0 and place.number <= base.bays()
  }

  claim if place.kind == :body { x == 0 and y == -waist.height }
  claim if place.kind == :head { x == 0 and y == -waist.height - body.height }
  claim if place.kind == :hat { x == 0 and y == -waist.height - body.height - head.height }
  claim if place.kind == :arm {
    x == side * body.width / 2
      and y == shoulder
      and rise_at(build, place) == rise
      and place.number <= body.shoulders()
  }

  claim if place.kind == :tool {
    place.host() is some(under)
      and build.get(under) is some(arm)
      and arm.kind() == :arm
      and x == side * body.width / 2 + side * arm.width
      and y == shoulder - rise
      and place.number <= body.shoulders()
  }

  robot.has_a_frame(build)
  robot.is_in_its_socket(build, place)
  if place.host() is some(under) {
    robot.is_in_its_socket(build, under)
    where_plug_is(build, under)
  }
}

pub proof fn same_parts_same_plugs(one: Build, other: Build, place: Place) {
  require one == other
  decreases Int(place)
  claim plug_x(one, place) == plug_x(other, place) and plug_y(one, place) == plug_y(other, place)
  claim rise_at(one, place) == rise_at(other, place)

  if place.host() is some(under) { same_parts_same_plugs(one, other, under) }
}

// A sum over a build's parts can be added up place by place.
pub proof fn sum_by_place(build: Build, figure: fn(Part) -> Int) {
  claim build.entry_list().sum(entry => figure(entry.value))
    == Place.all.sum(place => if build.get(place) is some(part) { figure(part) } else { 0 })

  sum_by_rows_or_columns(
    build.entry_list(),
    Place.all,
    (entry, place) => if entry.key == place { figure(entry.value) } else { 0 },
    entry => figure(entry.value),
    place => if build.get(place) is some(part) { figure(part) } else { 0 },
  )
}

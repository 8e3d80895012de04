part of physics

// The sums for power and weight count each piece that's drawn once, and nothing else.
pub proof fn sums_count_each_piece(build: Build, pieces: [Piece]) {
  require layout.is_layout_of(pieces, build)
  claim watts_used(build) == pieces.sum(piece => piece.part.watts)
  claim watts_supplied(build)
    == pieces.sum(piece => if piece.part.role is :battery(watts) { watts } else { 0 })
  claim grams(build) == pieces.sum(piece => piece.part.grams)

  layout.same_sum(build, pieces, (_, part) => part.watts)
  layout.same_sum(build, pieces, (_, part) => part.supply())
  layout.same_sum(build, pieces, (_, part) => part.grams)
}

// The load is every piece but the base and those that hang under it, and it's measured against what
// that base can carry.
pub proof fn load_is_what_the_deck_holds(build: Build, pieces: [Piece]) {
  require is_assembled(build), layout.is_layout_of(pieces, build)
  claim load(build)
    == pieces.sum(piece => if piece.place.kind is :base | :wheel { 0 } else { piece.part.grams })
  claim build.get(:base) is some(base)
    and base.role is :base(_, _, limit)
    and capacity(build) == limit

  layout.same_sum(build, pieces, (_, part) => if part.kind() is :base | :wheel {
    0
  } else {
    part.grams
  })

  prove every piece in pieces { piece.part.kind() == piece.place.kind }
}

spec fn lean_of(build: Build) -> Int {
  build.entry_list().sum(entry => entry.value.grams * middle_x(build, entry.key, entry.value))
}

spec fn height_of(build: Build) -> Int {
  build.entry_list().sum(entry => entry.value.grams * altitude(build, entry.key, entry.value))
}

// The code adds up the weight, the lean and the height separately.
proof fn righting_in_parts(build: Build, side: Int) {
  require side == 1 or side == -1
  claim righting(build, side)
    == 4 * (build.values().sum(part => part.grams) * track_of(build) - side * lean_of(build))
      - height_of(build)

  // With the side known, each part's leverage is a plain sum of three products.
  prove righting(build, side)
      == 4 * build.entry_list().sum(entry => entry.value.grams * track_of(build))
        - 4 * side * lean_of(build)
        - height_of(build) by {
    cases side == 1
  }

  sum_scaled(
    build.entry_list(),
    track_of(build),
    entry => entry.value.grams,
    entry => entry.value.grams * track_of(build),
  )
}

// The floor and the track that the balance goes by are the right ones. Every wheel touches the
// floor and nothing else does, and the outermost wheels are a track from the middle.
pub proof fn stands_on_its_wheels(build: Build) {
  require is_assembled(build)
  claim build.has(:wheel_1)
  claim build.get(:base) is some(base) and track_of(build) == layout.half_track(base)
  claim every place, part in build {
    if place.kind == :wheel {
      layout.room_of(build, place, part).bottom == floor_of(build)
    } else {
      layout.room_of(build, place, part).bottom < floor_of(build)
    }
  }

  claim every place, _ in build {
    if place.kind == :wheel { layout.plug_x(build, place).abs() <= track_of(build) }
  }

  claim any place, _ in build {
    place.kind == :wheel and layout.plug_x(build, place) == track_of(build)
  }

  robot.has_a_frame(build)
  robot.is_in_its_socket(build, :base)
  robot.is_in_its_socket(build, :wheel_1)
  layout.where_plug_is(build, :wheel_1)
  prove every place, part in build {
    if place.kind == :wheel {
      layout.room_of(build, place, part).bottom == floor_of(build)
        and layout.plug_x(build, place).abs() <= track_of(build)
    } else {
      layout.room_of(build, place, part).bottom < floor_of(build)
    }
  } by {
    is_above_the_floor(build, place, part)
  }

  spec last = match layout.part_in(build, :base).axles() {
    2 => Place.wheel_2
    3 => Place.wheel_3
    4 => Place.wheel_4
    else => Place.wheel_5
  }

  robot.is_filled(build, last)
  layout.where_plug_is(build, last)
  prove layout.plug_x(build, last) == track_of(build)
}

proof fn is_above_the_floor(build: Build, place: Place, part: Part) {
  require is_assembled(build), build.get(place) == part
  claim if place.kind == :wheel {
    layout.room_of(build, place, part).bottom == floor_of(build)
      and layout.plug_x(build, place).abs() <= track_of(build)
  } else {
    layout.room_of(build, place, part).bottom < floor_of(build)
  }

  robot.has_a_frame(build)
  robot.is_in_its_socket(build, :base)
  robot.is_in_its_socket(build, :waist)
  robot.is_in_its_socket(build, place)
  layout.where_plug_is(build, :wheel_1)
  layout.where_plug_is(build, place)
}

proof fn floor_is_lowest(build: Build, pieces: [Piece], lowest: Int) {
  require is_assembled(build), layout.is_layout_of(pieces, build)
  require every piece in pieces { layout.room_taken(piece).bottom <= lowest }
  require lowest == 0 or any piece in pieces { layout.room_taken(piece).bottom == lowest }
  claim lowest == floor_of(build)

  stands_on_its_wheels(build)
  prove every piece in pieces {
    layout.room_taken(piece).bottom == layout.room_of(build, piece.place, piece.part).bottom
  }
}

pub proof fn same_parts_same_sums(one: Build, other: Build) {
  require one == other
  claim demand(one) == demand(other) and supply(one) == supply(other)
  claim burden(one) == burden(other) and capacity(one) == capacity(other)
  claim stays_upright(one) == stays_upright(other)

  permutation_of_equal_maps(one, other)
  same_righting(one, other, -1)

  // The same goes for the right.
  same_righting(one, other, 1)
}

proof fn same_righting(one: Build, other: Build, side: Int) {
  require one == other
  claim righting(one, side) == righting(other, side)

  permutation_of_equal_maps(one, other)
  layout.same_parts_same_plugs(one, other, :wheel_1)
  prove every entry in one.entry_list() {
    leverage(one, entry.key, entry.value, side) == leverage(other, entry.key, entry.value, side)
  } by {
    layout.same_parts_same_plugs(one, other, entry.key)
  }

  sum_same(
    one.entry_list(),
    entry => leverage(one, entry.key, entry.value, side),
    entry => leverage(other, entry.key, entry.value, side),
  )
}

pub spec fn demand_at(build: Build, place: Place) -> Int { build.get(place)?.watts else 0 }

pub spec fn supply_at(build: Build, place: Place) -> Int { build.get(place)?.supply() else 0 }

// Two builds' watts can be compared place by place.
pub proof fn by_place(build: Build) {
  claim demand(build) == Place.all.sum(place => demand_at(build, place))
  claim supply(build) == Place.all.sum(place => supply_at(build, place))

  layout.sum_by_place(build, part => part.watts)
  layout.sum_by_place(build, part => part.supply())
}

pub proof fn one_more_part(before: Build, after: Build, place: Place, part: Part) {
  require not before.has(place)
  require every other: Place {
    after.get(other) == if other == place { some(part) } else { before.get(other) }
  }

  claim demand(after) == demand(before) + part.watts
  claim supply(after) == supply(before) + part.supply()

  by_place(before)
  by_place(after)
  sum_differs_at(
    Place.all,
    Int(place),
    other => demand_at(after, other),
    other => demand_at(before, other),
  )
  sum_differs_at(
    Place.all,
    Int(place),
    other => supply_at(after, other),
    other => supply_at(before, other),
  )
}

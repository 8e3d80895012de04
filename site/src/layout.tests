import ./helpers { changed }
import ./sample_robots { gardener }

fn plug_at(build: Build, place: Place) -> (Int, Int)? {
  piece = try lay_out(build).first_where(piece => piece.place == place)
  (piece.at.x, piece.at.y)
}

test "each plug is where its socket is" {
  expect plug_at(gardener(), :wheel_1) == some((-52, 50))
  expect plug_at(gardener(), :wheel_2) == some((52, 50))
  expect plug_at(gardener(), :bay_1) == some((-60, 0))
  expect plug_at(gardener(), :body) == some((0, -64))
  expect plug_at(gardener(), :arm_1) == some((-64, -138))
  expect plug_at(gardener(), :hand_1) == some((-148, -144))
  expect plug_at(gardener(), :hand_2) == some((152, -184))
  expect plug_at(gardener(), :hat) == some((0, -294))
}

test "a taller waist lifts everything above it" {
  expect plug_at(changed(gardener(), [(:waist, :mast)]), :hat) == some((0, -400))
}

test "the extent runs from the floor to the hat, and from tool to tool" {
  expect extent(lay_out(gardener())) == Bounds { left: -218, top: -350, right: 264, bottom: 104 }
}

test "a base shows its spare bays too" {
  sockets = lay_out(gardener())[0].sockets().map(socket => socket.place)
  expect sockets == [Place.wheel_1, :wheel_2, :bay_1, :bay_2, :waist]
}

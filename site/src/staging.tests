import ./exploding
import ./layout
import ./parts_list
import ./random_robots { random_build }

fn is_in_picture(extent: Bounds, framing: Framing) -> Bool {
  across = [extent.left, extent.right].map(x => framing.x + F64(x) * framing.scale)
  down = [extent.top, extent.bottom].map(y => framing.y + F64(y) * framing.scale)
  (across + down).all(edge => 0.0 <= edge <= F64(stage_size))
}

test "no robot is cut off in either picture" (seed: u32) {
  pieces = layout.lay_out(random_build(seed))
  (whole, apart) = (layout.extent(pieces), exploding.extent(pieces, parts_list.list_parts(pieces)))
  expect is_in_picture(whole, on_floor(whole)) and is_in_picture(whole, filling_floor(whole))
  expect is_in_picture(apart, centered(apart))
}

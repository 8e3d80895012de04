import ./helpers { changed }
import ./layout { Build }
import ./parts_list { list_parts }
import ./random_robots { random_build }
import ./sample_robots { gardener }

fn exploded(build: Build, steps_done: Int) -> List<Callout> {
  pieces = layout.lay_out(build)
  pull_apart(pieces, list_parts(pieces), steps_done)
}

fn overlap(a: Bounds, b: Bounds) -> Bool {
  a.left < b.right and b.left < a.right and a.top < b.bottom and b.top < a.bottom
}

fn plug_at(callouts: [Callout], place: Place) -> Point? {
  callouts.first_where(it => it.piece.place == place)?.piece.at
}

test "a piece moves by one gap for each joint between it and the base" {
  apart = exploded(gardener(), 0)
  expect plug_at(apart, :base) == geometry.origin
  expect plug_at(apart, :wheel_1) == Point { x: -52, y: 50 + 46 }
  expect plug_at(apart, :hand_1) == Point { x: -148 - 2 * 46, y: -144 - 2 * 46 }
  expect plug_at(apart, :hat) == Point { x: 0, y: -294 - 4 * 46 }
  expect plug_at(exploded(gardener(), 5), :hat) == Point { x: 0, y: -294 - 2 * 46 }
}

test "the last step leaves the robot as it is in its portrait" (seed: u32) {
  build = random_build(seed)
  expect exploded(build, 21).map(callout => callout.piece) == layout.lay_out(build)
}

test "a piece's number is always later than its host's" (seed: u32) {
  callouts = exploded(random_build(seed), 0)
  for callout in callouts {
    for host in callouts {
      if callout.piece.place.host() == host.piece.place { expect host.number < callout.number }
    }
  }
}

test "no piece or balloon hides another" (seed: u32) {
  pieces = exploded(random_build(seed), 0).map(callout => callout.piece)
  boxes = pieces.map(piece => piece.bounds()) + pieces.map(balloon_bounds)
  for i, box in boxes {
    for other in boxes[..i] { expect not overlap(box, other) }
  }
}

// An arm is a thin line across its box, and has a test of its own.
test "no two pieces but arms overlap once a robot is put together" (seed: u32) {
  pieces = layout.lay_out(random_build(seed)).filter(piece => piece.place.kind != :arm)
  for i, piece in pieces {
    for other in pieces[..i] { expect not overlap(piece.bounds(), other.bounds()) }
  }
}

test "an instruction names each part that the line plugs into" {
  pieces = layout.lay_out(changed(gardener(), [(:arm_2, :twig_arm), (:hand_2, :glove)]))
  steps = list_parts(pieces).map(line => instruction(line, pieces))
  expect steps[0] == "Start with the Saucer base."
  expect steps[1] == "Plug 2 × Button caster into the Saucer base."
  expect steps[4] == "Plug the Soup-can body into the Swivel stool."
  expect steps[7] == "Plug 2 × Waving glove into the Noodle arm and the Twig arm."
}

import ./geometry { Bounds, Point }
import ./parts { Part }
import ./random_robots { crowd, random_build }
import ./sample_robots { benny, steady_gardener }

fn times(text: Str, wanted: Str) -> Int { text.split_text(wanted).list().size - 1 }

test "a robot's file lists each part as often as each of its two pictures draws it" (seed: u32) {
  build = random_build(seed)
  file = robot_file(Robot(build, Set()), "Benny", :mint)
  for part in Part.all {
    quantity = build.values().count(other => other == part)
    expect times(file, "<title>{part.label}</title>") == 2 * quantity
    expect times(file, ">{quantity} × {part.label}<") == min(quantity, 1)
  }
}

test "a name can't break the file" {
  file = robot_file(Robot(random_build(1), Set()), "<b> & \u{1}", :mint)
  expect file.contains(">&lt;b&gt; &amp; \u{fffd}<")
}

test "each piece has a balloon with the number of its line" {
  file = robot_file(Robot(steady_gardener(), Set()), "Benny", :mint)
  on_the_list = 1
  expect times(file, ">1</text>") == 1 + on_the_list
  expect times(file, ">2</text>") == 3 + on_the_list
  expect times(file, ">11</text>") == 1 + on_the_list and times(file, ">12</text>") == 0
}

test "a name can't break the family's file" {
  file = family_file([family.member(benny(given_name: "</g> & \u{1}"))])
  expect file.contains("<title>&lt;/g&gt; &amp; \u{fffd}</title>")
}

fn numbers_after(text: Str, start: Str, end: u8) -> List<Int> {
  rest = text.cut_text(start).1 else panic("there's no {start}")
  rest.cut(end).0.words().map(word => word.to_int() else panic("{word} isn't a number"))
}

test "in the family's file each robot is whole, in its own paint and clear of the others" {
  members = crowd()[..each(1..=12)].map(robot => family.member(robot))
  file = family_file(members)
  size = numbers_after(file, `viewBox="0 0 `, '"')

  // A piece's group has a scale after its translation, and a robot's doesn't.
  groups = file.split_text("<g ").list()[1..].filter(group => not group.contains("scale("))
  var boxes = List<Bounds>()
  for at, member in members {
    expect groups[at].contains("<title>{member.character.name()}</title>")
    expect file.contains(`fill="` + member.character.paint.coat)
    shift = numbers_after(groups[at], "translate(", ')')
    box = layout.extent(member.pieces).moved(Point { x: shift[0], y: shift[1] }).widened(10)
    expect 0 <= box.left and box.right <= size[0] and 0 <= box.top and box.bottom <= size[1]
    expect boxes.all(earlier => earlier.right <= box.left or earlier.bottom <= box.top)
    boxes.push(box)
  }
}

import ./helpers { random_build, steady_gardener }
import ./parts { Part }

fn times(text: Str, wanted: Str) -> Int { text.split_text(wanted).list().size - 1 }

test "the sheet lists each part as often as each of its two pictures draws it" (seed: u32) {
  build = random_build(seed)
  page = catalog_page(Robot(build, Set()), "Benny", :mint)
  for part in Part.all {
    quantity = build.values().count(other => other == part)
    expect times(page, "<title>{part.label}</title>") == 2 * quantity
    expect times(page, ">{quantity} × {part.label}<") == min(quantity, 1)
  }
}

test "a name can't break the file" {
  page = catalog_page(Robot(random_build(1), Set()), "<b> & \u{1}", :mint)
  expect page.contains(">&lt;b&gt; &amp; \u{fffd}<")
}

test "each piece has a balloon with the number of its line" {
  page = catalog_page(Robot(steady_gardener(), Set()), "Benny", :mint)
  on_the_list = 1
  expect times(page, ">1</text>") == 1 + on_the_list
  expect times(page, ">2</text>") == 3 + on_the_list
  expect times(page, ">11</text>") == 1 + on_the_list and times(page, ">12</text>") == 0
}

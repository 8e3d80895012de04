import ./places { places_of }

test "a tool fits only the wrist that has its shape" {
  expect fits(:watering_can, :piston_arm, :hand_1)
  expect not fits(:watering_can, :noodle_arm, :hand_1)
  expect fits(:mister, :noodle_arm, :hand_1)
  expect not fits(:mister, :piston_arm, :hand_1)
}

test "a host has only so many sockets" {
  expect fits(:tin_cell, :saucer, :bay_2) and not fits(:tin_cell, :saucer, :bay_3)
  expect fits(:caster, :tea_tray, :wheel_3) and not fits(:caster, :tea_tray, :wheel_4)
  expect fits(:twig_arm, :barrel, :arm_4) and not fits(:twig_arm, :barrel, :arm_5)
}

test "every part but a base fits some other part" {
  for part in Part.all.filter(part => part.kind() != :base) {
    expect Part.all.any(host => places_of(part.kind()).any(place => fits(part, host, place)))
  }
}

test "the bases are listed from the smallest up" {
  bases = parts_of(:base)
  for i in 1..bases.size {
    expect bases[i].bays() > bases[i - 1].bays()
    expect bases[i].capacity() > bases[i - 1].capacity()
    expect bases[i].width > bases[i - 1].width
  }
}

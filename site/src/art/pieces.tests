import ../layout

test "no two parts are drawn alike" {
  drawings = Part.all.map(part => drawing_of(layout.loose_piece(part)))
  for i, drawing in drawings { expect not drawings[..i].has(drawing) }
}

test "a plug has the color of the sockets that it fits, and of no others" {
  for fitting in Fitting.all {
    expect Fitting.all.count(other => look(other).ink == look(fitting).ink) == 1
  }

  expect drawing_of(layout.loose_piece(:watering_can))[0].fill == Ink.orange
  expect drawing_of(layout.loose_piece(:piston_arm))[1].fill == Ink.orange
}

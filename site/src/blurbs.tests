test "a part's selling point has its own figures" {
  expect selling_point(:wagon) == "6 bays, carries 37.0 kg"
  expect selling_point(:lightning_jar) == "gives 70 watts"
  expect selling_point(:barrel) == "takes 4 arms"
  expect selling_point(:piston_arm) == "takes a square peg"
  expect selling_point(:antenna) == "uses 1 watt"
  expect selling_point(:vacuum) == "sweeps the floor and does the dusting"
}

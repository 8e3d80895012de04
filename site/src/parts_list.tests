import ./helpers { changed }
import ./layout
import ./sample_robots { steady_gardener }

test "parts that are alike share a line, even when they aren't side by side" {
  build = changed(steady_gardener(), [(:bay_2, :potato), (:bay_3, :tin_cell)])
  lines = list_parts(layout.lay_out(build))
  expect lines.map(line => "{line.number}. {line.quantity} {line.part.name}") == [
    "1. 1 tea_tray", "2. 3 caster", "3. 2 tin_cell", "4. 1 potato", "5. 1 swivel", "6. 1 can",
    "7. 1 noodle_arm", "8. 1 girder_arm", "9. 1 glove", "10. 1 watering_can", "11. 1 box_head",
    "12. 1 bow",
  ]
}

import ./chores { Chore }
import ./helpers { changed, linked }
import ./sample_robots { gardener, gardener_design, marconi_link, steady_gardener }

test "a change names what came and went, and counts parts that are alike" {
  after = changed(gardener(), [
    (:hand_1, :whisk), (:bay_2, :tin_cell), (:wheel_1, :boot), (:wheel_2, :boot),
  ])
  expect describe(gardener(), after)
    == "Added: Stomping boot, Tin battery and Whizzy whisk. Taken off: Button caster and Waving glove."
  expect gained(gardener(), changed(gardener(), [(:arm_1, :twig_arm), (:arm_2, :twig_arm)]))
    == ["2 × Twig arm"]
}

test "a base is said to grow or shrink, and its extra wheel isn't news" {
  wider = changed(steady_gardener(), [(:hat, :antenna)])
  expect describe(gardener(), wider) == "It stands on a bigger base now."
  expect describe(wider, gardener()) == "It stands on a smaller base now."
  expect describe(wider, wider) == "It has the same parts as before."
}

fn news_of_swap(place: Place, part: Part) -> Text {
  describe_swap(steady_gardener(), gardener_design().swapped(place, part).robot, place)
}

test "a swap's news has the battery that it added, though another one came out" {
  expect news_of_swap(:bay_1, :potato)
    == "Swapped the Tin battery for the Potato cell. Added: Tin battery."
}

test "a swap's news says why a chore's tool has turned up somewhere else" {
  expect news_of_swap(:hand_2, :magnet).ends_with(" That way it still waters the plants.")
  expect news_of_swap(:hat, :bowler) == "Swapped the Best bow for the Daisy bowler."
}

test "a swap of the wheels names the part that takes over their chore, but doesn't say why" {
  sweeper = changed(steady_gardener(), [
    (:wheel_1, :brush_roller), (:wheel_2, :brush_roller), (:wheel_3, :brush_roller),
    (:bay_2, :tin_cell),
  ])
  after = Design(Robot(copy sweeper, Set.of([Chore.floors]))).swapped(:wheel_1, :caster).robot
  news = describe_swap(sweeper, after, :wheel_1)
  expect news.contains("Broom") or news.contains("Vacuum snout")
  expect not news.contains("That way")
}

test "a regrow's news names the jars that it added, and not one that's locked" {
  var design = linked(marconi_link).swapped(:bay_2, :lightning_jar)
  expect describe_regrown(design).ends_with("your locked parts. It needed 2 Lightning jars.")
  design.set_lock(:bay_1, true)
  expect describe_regrown(design).ends_with("your locked parts. It needed 1 Lightning jar.")
  expect describe_regrown(Design(Robot(steady_gardener(), Set())))
    == "Here's a new robot for the same chores."
}

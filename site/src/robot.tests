import ./helpers { changed, without }
import ./sample_robots { gardener, steady_gardener }

fn inspect(build: Build) -> Robot { Robot(build, Set.of([Chore.plants])) }

test "a sound build is a robot" { expect inspect(steady_gardener()).build == steady_gardener() }

test "a plug with no matching socket is refused" {
  expect inspect(changed(steady_gardener(), [(:arm_2, :twig_arm)])) fails :loose(:hand_2)
  expect inspect(changed(steady_gardener(), [(:bay_5, :potato)])) fails :loose(:bay_5)
  expect inspect(changed(steady_gardener(), [(:hat, :caster)])) fails :loose(:hat)
  expect inspect(without(steady_gardener(), :head)) fails :loose(:hat)
}

test "a missing part or an odd wheel is refused" {
  expect inspect(Map()) fails :missing(:base)
  expect inspect(without(steady_gardener(), :wheel_3)) fails :missing(:wheel_3)
  expect inspect(changed(steady_gardener(), [(:wheel_2, :boot)])) fails :odd_wheel
}

test "a chore that no part does is refused" {
  expect inspect(changed(steady_gardener(), [(:hand_2, :magnet)])) fails :undone(:plants)
}

test "a robot may use all of its power, and no more" {
  expect physics.watts_used(inspect(steady_gardener()).build) == 40
  expect inspect(changed(steady_gardener(), [(:hand_1, :pincer)])) fails :underpowered(41, 40)
}

test "a base that's too weak or too narrow is refused" {
  heavy =
    changed(gardener(), [(:bay_1, :lightning_jar), (:bay_2, :lightning_jar), (:hat, :sock_basket)])
  expect inspect(heavy) fails :overloaded(16_500, 15_000)
  expect inspect(gardener()) fails :unsteady
}

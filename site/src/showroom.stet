// The robot that greets a new visitor.
import ./chores { Chore }
import ./design { Design }
import ./parts { Part }
import ./places { Place }
import ./robot { Robot }

const first_parts: List<(Place, Part)> = [
  (:base, :tea_tray), (:wheel_1, :spoked_wheel), (:wheel_2, :spoked_wheel),
  (:wheel_3, :spoked_wheel), (:bay_1, :tin_cell), (:bay_2, :tin_cell), (:waist, :scissor_lift),
  (:body, :can), (:arm_1, :piston_arm), (:arm_2, :noodle_arm), (:hand_1, :watering_can),
  (:hand_2, :glove), (:head, :box_head), (:hat, :antenna),
]

pub fn first_design() -> Design {
  robot = Robot(Map.of(first_parts, pair => pair), Set.of([Chore.plants, :shelves])) catch _ {
    panic("the showroom's robot breaks a rule")
  }

  Design(robot)
}

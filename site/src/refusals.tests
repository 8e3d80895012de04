import ./helpers { locked }
import ./places { Place }
import ./planner { Clash }
import ./robot { Fault, Robot }
import ./sample_robots { gardener_design }

fn on_a_wagon(fault: Fault) -> Refusal { :unsupported(Unsupported { base: :wagon, fault }) }

test "a clash names whichever part is locked" {
  clash = Refusal.clash(Clash { host: :girder_arm, guest: :mister, place: :hand_2 })
  expect explain(clash, locked(gardener_design(), [:arm_2]))
    .ends_with(", and the Girder arm is locked.")
  expect explain(clash, locked(gardener_design(), [:hand_2]))
    .ends_with(", and the Plant mister is locked.")
}

test "each way of falling over has its own reason" {
  (heavy, tippy) = (on_a_wagon(:overloaded(38_200, 37_000)), on_a_wagon(:unsteady))
  expect explain(heavy, gardener_design())
    == "It would put 38.2 kg on the Wagon base, which carries only 37.0 kg. Choose a bigger base."
  expect explain(tippy, locked(gardener_design(), [:base]))
    == "It would tip over on the locked Wagon base. Unlock the base."
  expect in_brief(heavy) == "Too heavy" and in_brief(tippy) == "Would tip over"
}

test "a refusal for power, load or balance ends with what to try" {
  fault = each(Fault.underpowered(90, 80), Fault.overloaded(60_000, 56_000), Fault.unsteady)
  refusal =
    Refusal.unsupported(Unsupported { base: each(Part.saucer, Part.tea_tray, Part.wagon), fault })
  expect explain(refusal, locked(gardener_design(), [:base])).ends_with(". Unlock the base.")
  expect explain(refusal, locked(gardener_design(), [:hat])).ends_with(". Choose a bigger base.")

  on_a_barge = Refusal.unsupported(Unsupported { base: :barge, fault })
  for lock in [Place.base, :hat] {
    expect explain(on_a_barge, locked(gardener_design(), [lock]))
      .ends_with(". Untick a chore, or choose other parts.")
  }
}

test "unlocking is only suggested if something is locked" {
  expect explain(:no_room, gardener_design()).ends_with("chores. Untick a chore.")
  expect explain(:no_room, locked(gardener_design(), [:hat]))
    .ends_with("chores. Unlock a part, or untick a chore.")
}

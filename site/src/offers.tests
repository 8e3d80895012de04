import ./sample_robots { gardener_design }

fn outcome(place: Place, part: Part) -> Outcome? {
  offers_for(gardener_design(), place).first_where(offer => offer.part == part)?.outcome
}

test "an offer names what else its swap would bring" {
  expect outcome(:hat, :bow) == Outcome.fitted
  expect outcome(:hat, :bowler) == Outcome.possible([])
  expect outcome(:hat, :antenna) == Outcome.possible(["Tin battery"])
  expect outcome(:hand_1, :magnet) == Outcome.possible(["Tin battery", "Girder arm"])
  expect outcome(:wheel_2, :spoked_wheel) == Outcome.possible([])
  expect outcome(:base, :saucer) is some(:refused(_))
}

test "a base that's chosen isn't its own extra" {
  expect outcome(:base, :wagon) == Outcome.possible(["Tin battery"])
}

test "an offer says when the base would have to grow" {
  expect outcome(:waist, :mast) == Outcome.possible(["Tin battery"])
  expect outcome(:body, :boiler) is some(:possible(extras)) and extras.last() == "bigger base"
}

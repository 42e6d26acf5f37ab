import ./geometry { Vector }

fn toward(x: Int, y: Int, z: Int) -> Offset { Vector { x, y, z } }

fn outlook(pull: Offset, legs: [Offset]) -> Text {
  drift = predict(pull, legs)
  "{drift.degrees.to_fixed(1)} {drift.heading()} {drift.slack_legs}"
}

test "a knot that's past its last leg slackens the others" {
  legs = [toward(0, 1, -2), toward(0, 1, -1), toward(0, 2, -1)]
  expect outlook(toward(0, 0, 1), legs) == "26.6 (0, 0.89, 0.45) [1, 2]"
}

test "a pull outside one face of a tripod slackens the opposite leg" {
  legs = [toward(0, 3, -1), toward(1, 1, -2), toward(-1, 1, -2)]
  expect outlook(toward(0, 0, 1), legs) == "26.6 (0, 0.89, 0.45) [0]"
}

test "a knot swings on legs that can't resist a sideways pull" {
  expect outlook(toward(-1, 0, 10), [toward(0, 1, -1), toward(0, -1, -1)]) == "5.7 (-1, 0, 0) []"
  expect outlook(toward(0, 1, 10), [toward(0, 0, -1)]) == "5.7 (0, 1, 0) []"
}

test "a pull toward the kite slackens every leg" {
  expect outlook(toward(0, 0, -1), [toward(0, 1, -1), toward(0, -1, -1)])
    == "135.0 (0, 0, -1) [0, 1]"
}

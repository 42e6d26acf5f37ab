import ./balance
import ./geometry { toward }

fn outlook(pull: Offset, legs: [Offset]) -> Text {
  drift = predict(pull, legs)
  "{drift.degrees.to_fixed(1)} {drift.heading()} {drift.slack_legs}"
}

test "a knot that's past its last leg slackens the others" {
  legs = [toward(0, 1, -2), toward(0, 1, -1), toward(0, 2, -1)]
  expect outlook(toward(0, 0, 1), legs) == "26.6 (0, 0.89, 0.45) [1, 2]"
}

test "a pull outside one face of a tripod slackens the opposite leg" {
  legs = [toward(0, 3, -1), toward(1, 1, -2), toward(-1, 1, -2)]
  expect outlook(toward(0, 0, 1), legs) == "26.6 (0, 0.89, 0.45) [0]"
}

test "a knot swings on legs that can't resist a sideways pull" {
  expect outlook(toward(-1, 0, 10), [toward(0, 1, -1), toward(0, -1, -1)]) == "5.7 (-1, 0, 0) []"
  expect outlook(toward(0, 1, 10), [toward(0, 0, -1)]) == "5.7 (0, 1, 0) []"
}

test "a pull toward the kite slackens every leg" {
  expect outlook(toward(0, 0, -1), [toward(0, 1, -1), toward(0, -1, -1)])
    == "135.0 (0, 0, -1) [0, 1]"
}

// If the knot can move so that no cord stretches and the line gains ground, then no tensions can
// balance it. So this shows that the refusal is right, as well as its reason.
fn expect_true_reason(pull: Offset, legs: [Offset]) {
  drift = predict(pull, legs)
  expect (drift.movement.length() - 1.0).abs() < 1e-6
  for index, leg in legs {
    slack = drift.movement.dot(leg.to_floats().normalize_or_zero())
    expect slack > -1e-6
    expect drift.slack_legs.has(index) == (slack > 0.01)
  }

  gain = drift.movement.dot(pull.to_floats().normalize_or_zero())
  expect gain > 0.0 and (gain - min(drift.degrees, 90.0).to_radians().sin()).abs() < 1e-6
}

type Step = Int where -9 <= it <= 9
data Heading { x: Step, y: Step, z: Step }

fn Heading.times(self, scale: Int) -> Offset { toward(@x * scale, @y * scale, @z * scale) }

test "a knot that's refused can really move as it's said to" (
  pull: Heading,
  others: [Heading?; 5],
) {
  legs = others.filter_map(leg => leg).map(leg => leg.times(1000)).filter(leg => not leg.is_zero())
  if pull.times(1).is_zero() or legs.is_empty() { return }
  if balance.judge(pull.times(1000), legs) is :unheld { expect_true_reason(pull.times(1000), legs) }
}

test "a knot on a straight cord swings aside" (along: Heading, pull: Heading, near: u8, far: u8) {
  if geometry.cross(along.times(1), pull.times(1)).is_zero() { return }
  expect_true_reason(pull.times(1), [along.times(1 + Int(near)), along.times(-1 - Int(far))])
}

test "rounding doesn't give a straight cord a plane to swing in" {
  expect_true_reason(toward(0, 5, 3), [toward(26, -117, -13), toward(-2, 9, 1)])
}

// The pull misses the plane of the first two legs by less than a float can tell.
test "a pull that only just misses still names the leg that goes slack" {
  legs = [
    toward(1_000_000, 999_999, -500_000),
    toward(1_000_001, 1_000_000, 500_000),
    toward(9, -9, 0),
  ]
  pull = toward(-2_000_001, -1_999_999, 1)
  expect balance.judge(pull, legs) is :unheld
  expect outlook(pull, legs) == "0.0 (0.71, -0.71, 0) [2]"
}

import ./geometry { toward }

// Each leg's weight, for a pull whose weight is 1.
fn ratios(found: Support?) -> List<F64> {
  support = found else return []
  support.forces.map(force => F64(force.weight) / F64(support.pull_weight))
}

test "three legs hold a pull that's between them, in whichever order they come" {
  legs = [toward(-1, 0, 0), toward(0, -2, 0), toward(0, 0, -4)]
  expect ratios(by_three(toward(1, 1, 1), legs, 0, 1, 2)) == [1.0, 0.5, 0.25]
  expect ratios(by_three(toward(1, 1, 1), legs, 1, 0, 2)) == [0.5, 1.0, 0.25]
}

test "the tolerance never lets a leg push" {
  legs = [toward(-1, 0, 0), toward(0, -1, 0), toward(0, 0, -1)]
  expect by_three(toward(-1, 100_000_000, 100_000_000), legs, 0, 1, 2) is none
  expect by_two(toward(-1, 100_000_000, 0), legs[..2], 0, 1) is none
  expect by_one(toward(-1, 0, 0), legs[..1], 0) is none
}

test "two legs hold a pull that's up to 1 in 100 out of their plane" {
  legs = [toward(0, 300, -400), toward(0, -300, -400)]
  expect ratios(by_two(toward(0, 0, 400), legs, 0, 1)) == [0.5, 0.5]
  expect ratios(by_two(toward(4, 0, 400), legs, 0, 1)) == [0.5, 0.5]
  expect by_two(toward(4001, 0, 400_000), legs, 0, 1) is none
}

test "one leg holds a pull that's up to 1 in 100 out of line" {
  expect ratios(by_one(toward(0, 4, 400), [toward(0, 0, -200)], 0)) == [2.0]
  expect by_one(toward(0, 4001, 400_000), [toward(0, 0, -200)], 0) is none
}

test "a knot gets no tolerance in a direction that another leg reaches in" {
  legs = [toward(0, 300, -400), toward(0, -300, -400), toward(300, 0, -400)]
  expect by_two(toward(1, 0, 400), legs, 0, 1) is none
  expect by_one(toward(0, -301, 400), legs, 0) is none
}

test "one leg holds a pull along the ridge of a bent fan, but not one that a pair could hold" {
  fan = [toward(-1, 0, -4000), toward(0, 3000, -4000), toward(0, -3000, -4000)]
  expect by_two(toward(1, 0, 1000), fan, 0, each(1, 2)) is none
  expect by_one(toward(1, 0, 1000), fan, 0) is not none
  expect by_one(toward(-1, 0, 1000), fan, 0) is none
}

test "legs that don't span enough directions are left to a smaller support" {
  legs = [toward(0, 0, -1), toward(0, 0, -2), toward(0, 1, -1)]
  expect by_three(toward(0, 0, 1), legs, 0, 1, 2) is none
  expect by_two(toward(0, 0, 1), legs, 0, 1) is none
}

// The tests check each function's claim on these, and reach the largest offsets.
test "any offsets can be tried" (pull: Offset, a: Offset, b: Offset, c: Offset) {
  _ = by_three(pull, [a, b, c], 0, 1, 2)
  _ = by_two(pull, [a, b], 0, 1)
  _ = by_one(pull, [a], 0)
}

test "exactly a thousandth of the pull is enough" {
  support = Support { pull_weight: 3000, forces: [] }
  expect support.pulls_enough(
    LegForce { leg: 0, offset: toward(3, 0, -4), weight: 3 },
    toward(0, 3, 4),
  )
  expect not support.pulls_enough(
    LegForce { leg: 0, offset: toward(2, 2, -4), weight: 3 },
    toward(0, 3, 4),
  )
}

// Says when a knot certainly balances, with no tolerance. Only claims use this, to show that such a
// knot is never turned away.
import ./geometry { Offset }
import ./support { Force, exact, inner, outer }

// The forces on a knot, each as a multiple of its cord's offset.
pub spec data Weights { pull: Int, a: Int, b: Int, c: Int }

pub spec fn cancel_exactly(
  weights: Weights,
  pull: Offset,
  a: Offset,
  b: Offset,
  c: Offset,
) -> Bool {
  weights.pull > 0
    and weights.a >= 0
    and weights.b >= 0
    and weights.c >= 0
    and weights.pull * pull.x + weights.a * a.x + weights.b * b.x + weights.c * c.x == 0
    and weights.pull * pull.y + weights.a * a.y + weights.b * b.y + weights.c * c.y == 0
    and weights.pull * pull.z + weights.a * a.z + weights.b * b.z + weights.c * c.z == 0
}

// Whether the force in the leg is at least 0.1% of the pull.
pub spec fn is_enough(weight: Int, leg: Offset, pull_weight: Int, pull: Offset) -> Bool {
  weight > 0
    and 1_000_000 * weight * weight * inner(exact(leg), exact(leg))
      >= pull_weight * pull_weight * inner(exact(pull), exact(pull))
}

pub spec fn is_zero(force: Force) -> Bool { force.x == 0 and force.y == 0 and force.z == 0 }

// Whether legs i, j and k aren't in one plane, and balance the pull with enough of it in `leg`.
pub spec fn takes_share_of_three(
  leg: Int,
  i: Int,
  j: Int,
  k: Int,
  pull: Offset,
  legs: [Offset],
) -> Bool {
  opaque
  0 <= k < j < i < legs.size
    and inner(exact(legs[i]), outer(exact(legs[j]), exact(legs[k]))) != 0
    and any weights: Weights {
      cancel_exactly(weights, pull, legs[i], legs[j], legs[k])
        and ((leg == i and is_enough(weights.a, legs[i], weights.pull, pull))
          or (leg == j and is_enough(weights.b, legs[j], weights.pull, pull))
          or (leg == k and is_enough(weights.c, legs[k], weights.pull, pull)))
    }
}

// The same for two legs that aren't in line, if all the legs are in their plane.
pub spec fn takes_share_of_two(leg: Int, i: Int, j: Int, pull: Offset, legs: [Offset]) -> Bool {
  opaque
  0 <= j < i < legs.size
    and not is_zero(outer(exact(legs[i]), exact(legs[j])))
    and (every other in legs {
      inner(exact(other), outer(exact(legs[i]), exact(legs[j]))) == 0
    })
    and any weights: Weights {
      weights.c == 0
        and cancel_exactly(weights, pull, legs[i], legs[j], legs[j])
        and ((leg == i and is_enough(weights.a, legs[i], weights.pull, pull))
          or (leg == j and is_enough(weights.b, legs[j], weights.pull, pull)))
    }
}

// Whether the leg is exactly opposite the pull.
pub spec fn takes_it_all(leg: Int, pull: Offset, legs: [Offset]) -> Bool {
  opaque
  0 <= leg < legs.size
    and is_zero(outer(exact(pull), exact(legs[leg])))
    and inner(exact(pull), exact(legs[leg])) < 0
}

// Whether the leg takes at least 0.1% of the pull in an exact balance, in which no legs could be
// pulling against each other.
pub spec fn takes_share(leg: Int, pull: Offset, legs: [Offset]) -> Bool {
  takes_it_all(leg, pull, legs)
    or (any i in 0..legs.size {
      any j in 0..i { takes_share_of_two(leg, i, j, pull, legs) }
    })
    or any i in 0..legs.size {
      any j in 0..i {
        any k in 0..j { takes_share_of_three(leg, i, j, k, pull, legs) }
      }
    }
}

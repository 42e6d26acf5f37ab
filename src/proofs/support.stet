// The vector algebra behind the support module's claims.
part of support

spec fn scaled(k: Int, a: Force) -> Force { Force { x: k * a.x, y: k * a.y, z: k * a.z } }
spec fn plus(a: Force, b: Force) -> Force { Force { x: a.x + b.x, y: a.y + b.y, z: a.z + b.z } }

pub proof fn has_length(a: Force) {
  claim inner(a, a) >= 0
  claim if a.x != 0 or a.y != 0 or a.z != 0 { inner(a, a) > 0 }
}

proof fn nothing_left_holds(support: Support, pull: Offset, legs: [Offset]) {
  require leftover(support, pull) == Force { x: 0, y: 0, z: 0 }
  require support.pull_weight > 0
  require support.forces.all(force => force.weight >= 0 and legs.get(force.leg) == force.offset)
  claim holds(support, pull, legs)
}

proof fn scaling_keeps_square(leg: Force, normal: Force, k: Int) {
  require is_nearly_square(leg, normal)
  claim is_nearly_square(leg, scaled(k, normal))

  spec across = inner(leg, normal)
  prove inner(leg, scaled(k, normal)) == k * across
  prove inner(scaled(k, normal), scaled(k, normal)) == k * k * inner(normal, normal)
}

proof fn little_is_left_across_plane(pull: Force, normal: Force, rest: Force, weight: Int) {
  require weight == inner(normal, normal)
  require is_nearly_square(pull, normal) and rest == scaled(inner(pull, normal), normal)
  claim 10_000 * inner(rest, rest) <= weight * weight * inner(pull, pull)

  spec across = inner(pull, normal)
  prove inner(rest, rest) == across * across * inner(normal, normal)
  mul_monotonic(
    10_000 * across * across,
    inner(pull, pull) * inner(normal, normal),
    inner(normal, normal),
  )
}

// What one leg leaves over is the part of the pull that's at right angles to it.
pub spec fn across_line(pull: Force, a: Force) -> Force {
  plus(scaled(inner(a, a), pull), scaled(-inner(pull, a), a))
}

pub proof fn little_is_left_across_line(pull: Force, a: Force, rest: Force) {
  require 10_000 * inner(outer(pull, a), outer(pull, a)) <= inner(pull, pull) * inner(a, a)
  require rest == across_line(pull, a)
  claim 10_000 * inner(rest, rest) <= inner(a, a) * inner(a, a) * inner(pull, pull)

  spec across = inner(outer(pull, a), outer(pull, a))
  prove inner(rest, rest) == across * inner(a, a)
}

proof fn measure_across_line(pull: Force, a: Force, leg: Force) {
  spec rest = across_line(pull, a)
  claim inner(leg, rest) == inner(outer(a, leg), outer(a, pull))
  claim inner(rest, rest) == inner(a, a) * inner(outer(a, pull), outer(a, pull))
}

proof fn square_across_line(
  pull: Force,
  a: Force,
  leg: Force,
  pull_across: Force,
  leg_across: Force,
  part: Int,
  lengths: Int,
  swing: Int,
  is_square: Bool,
) {
  require pull_across == outer(a, pull) and leg_across == outer(a, leg)
  require part == inner(leg_across, pull_across)
  require lengths == inner(leg, leg) * inner(a, a) and swing == inner(pull_across, pull_across)
  require is_square == (10_000 * part * part <= lengths * swing)
  claim if is_square { is_nearly_square(leg, across_line(pull, a)) }
  claim if statics.is_zero(leg_across) { part == 0 and is_square }

  measure_across_line(pull, a, leg)
}

// Restates `is_in_line` in terms of the products that the code works out.
proof fn small_across_line(pull: Force, leg: Force, across: Force, swing: Int, lengths: Int) {
  require across == outer(pull, leg) and swing == inner(across, across)
  require lengths == inner(pull, pull) * inner(leg, leg)
  claim lengths >= 0
  claim is_in_line(leg, pull) == (inner(pull, leg) < 0 and 10_000 * swing <= lengths)
}

// Cramer's rule: in any exact balance, each weight is in proportion to a volume.
proof fn weights_follow_volumes(weights: Weights, pull: Offset, a: Offset, b: Offset, c: Offset) {
  require statics.cancel_exactly(weights, pull, a, b, c)

  claim weights.a * volume(a, b, c) == -weights.pull * volume(pull, b, c)
  claim weights.b * volume(a, b, c) == -weights.pull * volume(a, pull, c)
  claim weights.c * volume(a, b, c) == -weights.pull * volume(a, b, pull)
}

proof fn weights_follow_areas(weights: Weights, pull: Offset, a: Offset, b: Offset) {
  require weights.c == 0 and statics.cancel_exactly(weights, pull, a, b, b)

  spec (p, x, y) = (exact(pull), exact(a), exact(b))
  spec normal = outer(x, y)
  claim weights.a * inner(normal, normal) == -weights.pull * inner(outer(p, y), normal)
  claim weights.b * inner(normal, normal) == -weights.pull * inner(outer(x, p), normal)
  claim weights.pull * inner(p, normal) == 0
}

// A leg's share depends only on the ratio of its weight to the pull's.
proof fn same_ratio(
  weight: Int,
  pull_weight: Int,
  scaled_weight: Int,
  scaled_pull_weight: Int,
  leg: Offset,
  pull: Offset,
) {
  require weight >= 0 and pull_weight > 0 and scaled_pull_weight > 0
  require weight * scaled_pull_weight == pull_weight * scaled_weight
  claim scaled_weight >= 0
  claim if is_enough(weight, leg, pull_weight, pull) {
    is_enough(scaled_weight, leg, scaled_pull_weight, pull)
  }
}

// If any weights balance the pull, then so do the ones that by_three found, with the same shares.
proof fn three_find_the_balance(
  found: Weights,
  sign: Int,
  pull: Offset,
  a: Offset,
  b: Offset,
  c: Offset,
) {
  require found.pull > 0 and found.pull == sign * volume(a, b, c)
  require found.a == -sign * volume(pull, b, c)
  require found.b == -sign * volume(a, pull, c)
  require found.c == -sign * volume(a, b, pull)
  claim every weights: Weights {
    if statics.cancel_exactly(weights, pull, a, b, c) {
      has_shares_of(found, weights, pull, a, b, c)
    }
  } by {
    weights_follow_volumes(weights, pull, a, b, c)
    same_ratio(weights.a, weights.pull, found.a, found.pull, a, pull)
    same_ratio(weights.b, weights.pull, found.b, found.pull, b, pull)
    same_ratio(weights.c, weights.pull, found.c, found.pull, c, pull)
  }
}

proof fn two_find_the_balance(found: Weights, pull: Offset, a: Offset, b: Offset) {
  spec normal = outer(exact(a), exact(b))

  require not statics.is_zero(normal) and found.pull == inner(normal, normal) and found.c == 0
  require found.a == -inner(outer(exact(pull), exact(b)), normal)
  require found.b == -inner(outer(exact(a), exact(pull)), normal)

  claim every weights: Weights {
    if weights.c == 0 and statics.cancel_exactly(weights, pull, a, b, b) {
      has_shares_of(found, weights, pull, a, b, b) and inner(exact(pull), normal) == 0
    }
  } by {
    has_length(normal)
    weights_follow_areas(weights, pull, a, b)
    same_ratio(weights.a, weights.pull, found.a, found.pull, a, pull)
    same_ratio(weights.b, weights.pull, found.b, found.pull, b, pull)
  }

  claim every v: Offset {
    if inner(exact(v), normal) == 0 { is_nearly_square(exact(v), normal) }
  }
}

spec fn has_shares_of(
  found: Weights,
  weights: Weights,
  pull: Offset,
  a: Offset,
  b: Offset,
  c: Offset,
) -> Bool {
  found.a >= 0
    and found.b >= 0
    and found.c >= 0
    and (if is_enough(weights.a, a, weights.pull, pull) { is_enough(found.a, a, found.pull, pull) })
    and (if is_enough(weights.b, b, weights.pull, pull) { is_enough(found.b, b, found.pull, pull) })
    and if is_enough(weights.c, c, weights.pull, pull) { is_enough(found.c, c, found.pull, pull) }
}

proof fn one_takes_it_all(pull: Offset, a: Offset) {
  spec (p, x) = (exact(pull), exact(a))
  claim if statics.is_zero(outer(p, x)) and inner(p, x) < 0 { is_in_line(x, p) }
  claim if is_in_line(x, p) { is_enough(-inner(p, x), a, inner(x, x), pull) }

  prove inner(p, x) * inner(p, x) + inner(outer(p, x), outer(p, x)) == inner(p, p) * inner(x, x)
}

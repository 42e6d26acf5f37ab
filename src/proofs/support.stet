// The vector algebra behind the support module's claims.
part of support

spec fn outer(a: Force, b: Force) -> Force {
  Force { x: a.y * b.z - a.z * b.y, y: a.z * b.x - a.x * b.z, z: a.x * b.y - a.y * b.x }
}

spec fn scaled(k: Int, a: Force) -> Force { Force { x: k * a.x, y: k * a.y, z: k * a.z } }
spec fn plus(a: Force, b: Force) -> Force { Force { x: a.x + b.x, y: a.y + b.y, z: a.z + b.z } }

pub proof fn has_length(a: Force) {
  claim inner(a, a) >= 0
  claim if a.x != 0 or a.y != 0 or a.z != 0 { inner(a, a) > 0 }
}

proof fn nothing_left_holds(support: Support, pull: Offset, legs: [Offset]) {
  require leftover(support, pull) == Force { x: 0, y: 0, z: 0 }
  require support.pull_weight > 0
  require support.loads.all(load => load.weight >= 0 and legs.get(load.leg) == load.offset)
  claim holds(support, pull, legs)
}

proof fn scaling_keeps_square(leg: Force, normal: Force, k: Int) {
  require is_nearly_square(leg, normal)
  claim is_nearly_square(leg, scaled(k, normal))

  spec across = inner(leg, normal)
  prove inner(leg, scaled(k, normal)) == k * across
  prove inner(scaled(k, normal), scaled(k, normal)) == k * k * inner(normal, normal)
}

proof fn little_is_left_across_plane(pull: Force, normal: Force, rest: Force, weight: Int) {
  require weight == inner(normal, normal)
  require is_nearly_square(pull, normal) and rest == scaled(inner(pull, normal), normal)
  claim 10_000 * inner(rest, rest) <= weight * weight * inner(pull, pull)

  spec across = inner(pull, normal)
  prove inner(rest, rest) == across * across * inner(normal, normal)
  mul_monotonic(
    10_000 * across * across,
    inner(pull, pull) * inner(normal, normal),
    inner(normal, normal),
  )
}

// What one leg leaves over is the part of the pull that's at right angles to it.
spec fn across_line(pull: Force, a: Force) -> Force {
  plus(scaled(inner(a, a), pull), scaled(-inner(pull, a), a))
}

proof fn little_is_left_across_line(pull: Force, a: Force, rest: Force) {
  require 10_000 * inner(outer(pull, a), outer(pull, a)) <= inner(pull, pull) * inner(a, a)
  require rest == across_line(pull, a)
  claim 10_000 * inner(rest, rest) <= inner(a, a) * inner(a, a) * inner(pull, pull)

  spec across = inner(outer(pull, a), outer(pull, a))
  prove inner(rest, rest) == across * inner(a, a)
}

proof fn measure_across_line(pull: Force, a: Force, leg: Force) {
  spec rest = across_line(pull, a)
  claim inner(leg, rest) == inner(outer(a, leg), outer(a, pull))
  claim inner(rest, rest) == inner(a, a) * inner(outer(a, pull), outer(a, pull))
}

proof fn square_across_line(
  pull: Force,
  a: Force,
  leg: Force,
  pull_across: Force,
  leg_across: Force,
  part: Int,
  lengths: Int,
  swing: Int,
  is_square: Bool,
) {
  require pull_across == outer(a, pull) and leg_across == outer(a, leg)
  require part == inner(leg_across, pull_across)
  require lengths == inner(leg, leg) * inner(a, a) and swing == inner(pull_across, pull_across)
  require is_square == (10_000 * part * part <= lengths * swing)
  claim if is_square { is_nearly_square(leg, across_line(pull, a)) }

  measure_across_line(pull, a, leg)
}

// Why supports that each balance a knot still do when they're added together.
part of balance

spec fn blended(blend: Blend, found: Support) -> Blend {
  Blend { pull_weight: blend.pull_weight + found.pull_weight, forces: blend.forces + found.forces }
}

proof fn blending_keeps_balance(blend: Blend, found: Support, pull: Offset, legs: [Offset]) {
  require blend.pull_weight >= 0 and cancels(blend, pull, legs)
  require found.pull_weight > 0
  require cancels(Blend { pull_weight: found.pull_weight, forces: found.forces }, pull, legs)
  claim cancels(blended(blend, found), pull, legs)

  spec a = net_force(blend, pull)
  spec b = support.leftover(found, pull)
  spec sum = net_force(blended(blend, found), pull)
  triangle_inequality(
    a,
    b,
    sum,
    blend.pull_weight,
    found.pull_weight,
    inner(exact(pull), exact(pull)),
  )
}

// One leg takes the part of the pull that lies along it.
spec fn alone(leg: Size, offset: Offset, pull: Offset) -> Support {
  Support {
    pull_weight: geometry.dot(offset, offset),
    forces: [LegForce { leg, offset, weight: -geometry.dot(pull, offset) }],
  }
}

// The sum of those for the first `count` legs.
spec fn each_alone(pull: Offset, legs: [Offset], count: Size) -> Blend {
  if count == 0 or count > legs.size { return Blend { pull_weight: 0, forces: [] } }
  blended(each_alone(pull, legs, count - 1), alone(count - 1, legs[count - 1], pull))
}

proof fn legs_in_line_balance(pull: Offset, legs: [Offset], count: Size) {
  require are_in_line(pull, legs) and count <= legs.size

  spec blend = each_alone(pull, legs, count)
  claim blend.pull_weight >= count and cancels(blend, pull, legs)
  claim every leg in 0..count { pulls_on(blend.forces, leg) }

  if count > 0 {
    spec offset = legs[count - 1]
    spec last = alone(count - 1, offset, pull)
    legs_in_line_balance(pull, legs, count - 1)
    support.has_length(exact(offset))
    support.little_is_left_across_line(exact(pull), exact(offset), support.leftover(last, pull))
    blending_keeps_balance(each_alone(pull, legs, count - 1), last, pull, legs)
  }
}

// If `a` is within 1% of m times a length, and `b` of n times it, their sum is of m + n times it.
proof fn triangle_inequality(a: Force, b: Force, sum: Force, m: Int, n: Int, length_squared: Int) {
  require m >= 0 and n > 0
  require sum == Force { x: a.x + b.x, y: a.y + b.y, z: a.z + b.z }
  require 10_000 * inner(a, a) <= m * m * length_squared
  require 10_000 * inner(b, b) <= n * n * length_squared
  claim 10_000 * inner(sum, sum) <= (m + n) * (m + n) * length_squared

  // The square of n*a - m*b isn't negative, which limits the dot product of a and b.
  if m > 0 {
    spec gap = Force { x: n * a.x - m * b.x, y: n * a.y - m * b.y, z: n * a.z - m * b.z }
    support.has_length(gap)
    cross_term_is_small(inner(a, a), inner(a, b), inner(b, b), m, n, length_squared)
  }
}

proof fn cross_term_is_small(aa: Int, ab: Int, bb: Int, m: Int, n: Int, length_squared: Int) {
  require m > 0 and n > 0 and n * n * aa - 2 * m * n * ab + m * m * bb >= 0
  require 10_000 * aa <= m * m * length_squared and 10_000 * bb <= n * n * length_squared
  claim 10_000 * ab <= m * n * length_squared

  mul_monotonic(10_000 * aa, m * m * length_squared, n * n)
}

// Whether the search has found each leg that takes a share in a support that comes before i, j, k.
spec fn has_tried(is_taut: [Bool], i: Int, j: Int, k: Int, pull: Offset, legs: [Offset]) -> Bool {
  every leg in 0..is_taut.size {
    is_taut[leg]
      or ((leg >= i or not statics.takes_it_all(leg, pull, legs))
        and (every a in 0..legs.size {
          every b in 0..a {
            if a < i or (a == i and b < j) { not statics.takes_share_of_two(leg, a, b, pull, legs) }
          }
        })
        and every a in 0..legs.size {
          every b in 0..a {
            every c in 0..b {
              if a < i or (a == i and (b < j or (b == j and c < k))) {
                not statics.takes_share_of_three(leg, a, b, c, pull, legs)
              }
            }
          }
        })
  }
}

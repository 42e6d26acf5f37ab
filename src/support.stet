// Decides whether one, two or three of a knot's legs can hold the pull on it by themselves.
//
// Each force on the knot is a weight times an offset: the one from the knot to the far end of that
// cord. Weights are whole numbers, so only their ratios matter, and a negative one would be a push.
part proofs/support

import big { Integer }
import ./geometry { Offset, Vector, cross, dot, volume }
import ./statics { Weights, is_enough }

// Legs that lie in one plane or one line can't resist a pull across it, and a rounded position is
// never quite in it. So a direction may be out by 1 part in this many, which is about 0.57 degrees.
pub const tolerance = 100

pub data LegForce {
  leg: Size,  // its position among the knot's legs
  offset: Offset,
  weight: i128,
}

// One way to hold a knot in place. The legs that it doesn't list carry nothing.
pub data Support { pull_weight: i128, forces: List<LegForce> }

// A vector with no limit on its size.
pub spec data Force { x: Int, y: Int, z: Int }

pub spec fn exact(v: Vector) -> Force { Force { x: v.x, y: v.y, z: v.z } }
pub spec fn inner(a: Force, b: Force) -> Int { a.x * b.x + a.y * b.y + a.z * b.z }

pub spec fn outer(a: Force, b: Force) -> Force {
  Force { x: a.y * b.z - a.z * b.y, y: a.z * b.x - a.x * b.z, z: a.x * b.y - a.y * b.x }
}

// The sum of the forces on the knot.
pub spec fn leftover(support: Support, pull: Offset) -> Force {
  Force {
    x: support.pull_weight * pull.x + support.forces.sum(force => force.weight * force.offset.x),
    y: support.pull_weight * pull.y + support.forces.sum(force => force.weight * force.offset.y),
    z: support.pull_weight * pull.z + support.forces.sum(force => force.weight * force.offset.z),
  }
}

// Whether `a` and `b` are at right angles, to within 1 part in 100.
pub spec fn is_nearly_square(a: Force, b: Force) -> Bool {
  10_000 * inner(a, b) * inner(a, b) <= inner(a, a) * inner(b, b)
}

// Whether the leg leads straight away from the pull, to within 1 part in 100.
pub spec fn is_in_line(pull: Force, leg: Force) -> Bool {
  across = outer(pull, leg)
  inner(pull, leg) < 0 and 10_000 * inner(across, across) <= inner(pull, pull) * inner(leg, leg)
}

pub spec fn are_in_line(pull: Offset, legs: [Offset]) -> Bool {
  not legs.is_empty() and every leg in legs { is_in_line(exact(pull), exact(leg)) }
}

// Whether the knot balances with no leg pushing. Up to 1% of the pull may be left over, but only at
// right angles to every leg, where it can't make one slack.
pub spec fn holds(support: Support, pull: Offset, legs: [Offset]) -> Bool {
  rest = leftover(support, pull)
  support.pull_weight > 0
    and support.forces.all(force => force.weight >= 0 and legs.get(force.leg) == force.offset)
    and 10_000 * inner(rest, rest)
      <= support.pull_weight * support.pull_weight * inner(exact(pull), exact(pull))
    and every leg in legs { is_nearly_square(exact(leg), rest) }
}

// Whether there's a support, and it puts at least 0.1% of the pull on this leg.
pub spec fn gives_share(support: Support?, leg: Int, pull: Offset) -> Bool {
  support is some(found) and any force in found.forces {
    force.leg == leg and is_enough(force.weight, force.offset, found.pull_weight, pull)
  }
}

// Three legs that aren't in one plane balance a pull in exactly one way, given by Cramer's rule.
pub fn by_three(pull: Offset, legs: [Offset], i: Size, j: Size, k: Size) -> Support? {
  require i < legs.size and j < legs.size and k < legs.size
  claim if result is some(found) { holds(found, pull, legs) }
  claim every leg in 0..legs.size {
    if statics.takes_share_of_three(leg, i, j, k, pull, legs) { gives_share(result, leg, pull) }
  }

  (a, b, c) = (legs[i], legs[j], legs[k])
  spanned = volume(a, b, c)
  if spanned == 0 { return none }
  sign = if spanned > 0 { 1 } else { -1 }
  a_weight = -sign * volume(pull, b, c)
  b_weight = -sign * volume(a, pull, c)
  c_weight = -sign * volume(a, b, pull)
  spec weights = Weights { pull: sign * spanned, a: a_weight, b: b_weight, c: c_weight }
  proof three_find_the_balance(weights, sign, pull, a, b, c)
  if a_weight < 0 or b_weight < 0 or c_weight < 0 { return none }
  support = Support {
    pull_weight: sign * spanned,
    forces: [
      LegForce { leg: i, offset: a, weight: a_weight },
      LegForce { leg: j, offset: b, weight: b_weight },
      LegForce { leg: k, offset: c, weight: c_weight },
    ],
  }

  proof nothing_left_holds(support, pull, legs)
  support
}

// This only applies to a flat knot, where the pull and all the legs are nearly in one plane. The
// part of the pull that's in the plane is balanced exactly.
pub fn by_two(pull: Offset, legs: [Offset], i: Size, j: Size) -> Support? {
  require i < legs.size and j < legs.size
  claim if result is some(found) { holds(found, pull, legs) }
  claim every leg in 0..legs.size {
    if statics.takes_share_of_two(leg, i, j, pull, legs) { gives_share(result, leg, pull) }
  }

  (a, b) = (legs[i], legs[j])
  normal = cross(a, b)
  if normal.is_zero() { return none }
  a_weight = -dot(cross(pull, b), normal)
  b_weight = -dot(cross(a, pull), normal)
  spec weights = Weights { pull: dot(normal, normal), a: a_weight, b: b_weight, c: 0 }
  proof two_find_the_balance(weights, pull, a, b)
  if a_weight < 0 or b_weight < 0 { return none }
  if not is_near_plane(pull, normal) or legs.any(leg => not is_near_plane(leg, normal)) {
    return none
  }

  support = Support {
    pull_weight: dot(normal, normal),
    forces: [
      LegForce { leg: i, offset: a, weight: a_weight },
      LegForce { leg: j, offset: b, weight: b_weight },
    ],
  }

  spec across = inner(exact(pull), exact(normal))
  spec rest = leftover(support, pull)

  // What's left over is the part of the pull that lies along the normal.
  prove rest == scaled(across, exact(normal))
  prove support.pull_weight == inner(exact(normal), exact(normal))
  prove support.pull_weight > 0 by { has_length(exact(normal)) }
  proof little_is_left_across_plane(exact(pull), exact(normal), rest, support.pull_weight)
  prove every leg in legs { is_nearly_square(exact(leg), rest) } by {
    scaling_keeps_square(exact(leg), exact(normal), across)
  }

  support
}

// The pull has to be nearly in line with the leg. Besides a knot with one leg, this covers a pull
// along the ridge of a slightly bent fan, which just misses the pairs of legs on both sides of it.
pub fn by_one(pull: Offset, legs: [Offset], i: Size) -> Support? {
  require i < legs.size
  claim if result is some(found) { holds(found, pull, legs) }
  claim if statics.takes_it_all(i, pull, legs) { gives_share(result, i, pull) }

  // A knot's only leg gets the whole tolerance, as there's no other that it could slacken.
  claim if legs.size == 1 and are_in_line(pull, legs) { gives_share(result, i, pull) }

  a = legs[i]
  weight = -dot(pull, a)
  proof one_takes_it_all(pull, a)
  if not leads_away(pull, a) or legs.any(leg => not is_unaffected(leg, pull, a)) { return none }
  support = Support { pull_weight: dot(a, a), forces: [LegForce { leg: i, offset: a, weight }] }

  spec rest = leftover(support, pull)
  proof has_length(exact(a))
  proof little_is_left_across_line(exact(pull), exact(a), rest)
  prove every leg in legs { is_nearly_square(exact(leg), rest) }

  support
}

// A leg that can't take 1 part in this many of its knot's pull is slack. Otherwise the last digit
// of a coordinate could decide whether a leg with nothing to do is accepted.
const least_share = 1000

pub fn Support.pulls_enough(self, force: LegForce, pull: Offset) -> Bool {
  claim result == is_enough(force.weight, force.offset, @pull_weight, pull)

  in_leg = product(force.weight, force.weight).mul_int(Int(dot(force.offset, force.offset)))
  in_pull = product(@pull_weight, @pull_weight).mul_int(Int(dot(pull, pull)))
  force.weight > 0 and in_leg.mul_int(least_share * least_share).compare(in_pull) >= 0
}

// Whether the part of the pull that's across `line` would neither load `leg` nor make it slack.
fn is_unaffected(leg: Offset, pull: Offset, line: Offset) -> Bool {
  claim if result {
    is_nearly_square(exact(leg), across_line(exact(pull), exact(line)))
  }

  claim if leg == line or statics.is_zero(outer(exact(pull), exact(line))) { result }

  (pull_across, leg_across) = (cross(line, pull), cross(line, leg))
  slackening = dot(leg_across, pull_across)
  lengths = dot(leg, leg) * dot(line, line)
  swing = dot(pull_across, pull_across)
  prove if statics.is_zero(outer(exact(pull), exact(line))) { pull_across.is_zero() }
  prove if leg == line { leg_across.is_zero() }
  prove if pull_across.is_zero() { slackening == 0 and swing == 0 }
  is_square = is_within_tolerance(slackening, lengths, swing)
  proof square_across_line(
    exact(pull),
    exact(line),
    exact(leg),
    exact(pull_across),
    exact(leg_across),
    slackening,
    lengths,
    swing,
    is_square,
  )
  slackening >= 0 and is_square
}

pub fn is_near_plane(offset: Offset, normal: Vector) -> Bool {
  claim result == is_nearly_square(exact(offset), exact(normal))

  is_within_tolerance(dot(offset, normal), dot(offset, offset), dot(normal, normal))
}

// Whether the leg leads straight away from the pull, to within the tolerance.
pub fn leads_away(pull: Offset, leg: Offset) -> Bool {
  claim result == is_in_line(exact(pull), exact(leg))

  across = cross(pull, leg)
  (swing, lengths) = (dot(across, across), dot(pull, pull) * dot(leg, leg))
  proof small_across_line(exact(pull), exact(leg), exact(across), swing, lengths)
  dot(pull, leg) < 0 and swing <= lengths / (tolerance * tolerance)
}

// Whether two vectors are nearly at right angles, given their dot product and squared lengths.
fn is_within_tolerance(dot_product: i128, first_squared: i128, second_squared: i128) -> Bool {
  claim result == (10_000 * dot_product * dot_product <= first_squared * second_squared)

  scaled_square = product(dot_product, dot_product).mul_int(tolerance * tolerance)
  scaled_square.compare(product(first_squared, second_squared)) <= 0
}

fn product(a: i128, b: i128) -> Integer { Integer.from_i128(a).mul(Integer.from_i128(b)) }

// Decides whether a knot balances with every one of its legs under tension.
part proofs/balance

import ./geometry { Offset }
import ./statics { takes_share }
import ./stays { Stay, is_stay }
import ./support { Force, LegForce, Support, are_in_line, exact, gives_share, holds, inner }

pub data Tensions {
  shares: List<F64>,  // each leg's tension, as a multiple of the pull on the knot
  is_unique: Bool,    // If not, the legs could also share the pull in other ways.
}

pub type Balance =
  | taut(Tensions)
  | idle_legs(List<Size>)  // The other legs take all of the pull.
  | stayed(Stay)           // Some legs pull against each other.
  | unheld                 // No tensions balance the pull.

// A weight for the pull, and any number of forces. The forces in one leg add up.
pub spec data Blend { pull_weight: Int, forces: List<LegForce> }

pub spec fn net_force(blend: Blend, pull: Offset) -> Force {
  Force {
    x: blend.pull_weight * pull.x + blend.forces.sum(force => force.weight * force.offset.x),
    y: blend.pull_weight * pull.y + blend.forces.sum(force => force.weight * force.offset.y),
    z: blend.pull_weight * pull.z + blend.forces.sum(force => force.weight * force.offset.z),
  }
}

// Whether no leg pushes, and the forces cancel to within 1% of the pull.
pub spec fn cancels(blend: Blend, pull: Offset, legs: [Offset]) -> Bool {
  net = net_force(blend, pull)
  blend.forces.all(force => force.weight >= 0 and legs.get(force.leg) == force.offset)
    and 10_000 * inner(net, net)
      <= blend.pull_weight * blend.pull_weight * inner(exact(pull), exact(pull))
}

pub spec fn pulls_on(forces: [LegForce], leg: Int) -> Bool {
  forces.any(force => force.leg == leg and force.weight > 0)
}

// Whether the forces can balance with every leg under tension at once.
pub spec fn can_all_be_taut(pull: Offset, legs: [Offset]) -> Bool {
  any blend: Blend {
    blend.pull_weight > 0
      and cancels(blend, pull, legs)
      and every leg in 0..legs.size { pulls_on(blend.forces, leg) }
  }
}

// Whether this leg takes at least 0.1% of the pull, in a balance that owes nothing to the tolerance
// along any leg.
pub spec fn can_be_taut(leg: Int, pull: Offset, legs: [Offset]) -> Bool {
  any found: Support { holds(found, pull, legs) and gives_share(found, leg, pull) }
}

// Whether each leg can take at least 0.1% of the pull. If they're all in line with it, any one of
// them could take it all.
pub spec fn can_each_be_taut(pull: Offset, legs: [Offset]) -> Bool {
  are_in_line(pull, legs) or every leg in 0..legs.size { can_be_taut(leg, pull, legs) }
}

// `pull` and `legs` run from the knot to the far end of each cord.
pub fn judge(pull: Offset, legs: [Offset]) -> Balance {
  claim if result is :taut(_) { can_all_be_taut(pull, legs) }
  claim if result is :taut(_) { can_each_be_taut(pull, legs) }

  // A leg that takes its share of an exact balance is never the reason for a refusal, unless the
  // other legs could balance it by themselves.
  claim match result {
    :taut(_) => true
    :idle_legs(idle) => not idle.is_empty()
      and every leg in idle { leg < legs.size and not takes_share(leg, pull, legs) }
    :stayed(stay) => is_stay(stay, legs)
    :unheld => every leg in 0..legs.size { not takes_share(leg, pull, legs) }
  }

  // Legs that are all in line with the pull hold it, however rounding has moved them.
  claim if are_in_line(pull, legs) { result is :taut(_) }

  if is_bundle(pull, legs) {
    :taut(share_equally(pull, legs))
  } else {
    judge_by_supports(pull, legs)
  }
}

// Whether there are several legs, all in line with the pull. Their supports would only reflect how
// their ends were rounded. A lone leg has nothing to share, so its one support gives the only
// answer: the part of the pull that lies along it, which can be a little less than all of it.
fn is_bundle(pull: Offset, legs: [Offset]) -> Bool {
  claim result == (legs.size > 1 and are_in_line(pull, legs))

  legs.size > 1 and legs.all(leg => support.leads_away(pull, leg))
}

fn share_equally(pull: Offset, legs: [Offset]) -> Tensions {
  proved require are_in_line(pull, legs)
  claim can_all_be_taut(pull, legs)

  proof legs_in_line_balance(pull, legs, legs.size)
  Tensions { shares: List.filled(legs.size, 1.0 / F64(legs.size)), is_unique: false }
}

// Whatever tensions a pull gives the legs, they're a blend of supports that each use at most three.
// So a leg can be taut only if some support loads it, and if each leg can, then the average of the
// supports keeps them all taut at once.
fn judge_by_supports(pull: Offset, legs: [Offset]) -> Balance {
  tally = tally_supports(pull, legs)
  if tally.support_count == 0 { return :unheld }
  idle = tally.idle_legs()
  if not idle.is_empty() { return :idle_legs(idle) }

  // The line's pull has to be what tensions the legs.
  if stays.find(pull, legs) is some(stay) { return :stayed(stay) }
  :taut(tally.average())
}

// Tries every support. That takes time in proportion to the cube of the number of legs, but it
// favors no leg, so mirror images get the same tension. `simd` lets it use a newer processor's
// instructions, which saves about 8% of the work on a knot with many legs.
simd fn tally_supports(pull: Offset, legs: [Offset]) -> Tally {
  claim result.pull == pull and result.legs == legs
  claim every leg in 0..legs.size {
    if takes_share(leg, pull, legs) { result.is_taut[leg] }
  }

  // A lone leg that's in line with the pull is taut, even if it doesn't balance it exactly.
  claim if legs.size == 1 and are_in_line(pull, legs) { result.is_taut[0] }

  var tally = Tally.new(pull, legs)
  for i in 0..legs.size {
    invariant has_tried(tally.is_taut, i, 0, 0, pull, legs)

    tally.add(support.by_one(pull, legs, i))
    for j in 0..i {
      invariant has_tried(tally.is_taut, i, j, 0, pull, legs)
      invariant if statics.takes_it_all(i, pull, legs) { tally.is_taut[i] }

      tally.add(support.by_two(pull, legs, i, j))
      for k in 0..j {
        invariant has_tried(tally.is_taut, i, j, k, pull, legs)
        invariant every leg in 0..legs.size {
          if statics.takes_share_of_two(leg, i, j, pull, legs) { tally.is_taut[leg] }
        }

        tally.add(support.by_three(pull, legs, i, j, k))
      }
    }
  }

  tally
}

// What the supports that have been found so far add up to.
type Tally {
  pull: Offset,
  legs: List<Offset>,
  support_count: Int,
  share_totals: List<F64>,
  is_taut: List<Bool>,
  blend: ProofOnly<Blend>,
}
  claim @is_taut.size == @legs.size and @share_totals.size == @legs.size
  claim @support_count > 0 or every is_taut in @is_taut { not is_taut }
  claim @blend.pull_weight >= @support_count >= 0 and cancels(@blend, @pull, @legs)
  claim every leg in 0..@legs.size {
    if @is_taut[leg] { pulls_on(@blend.forces, leg) }
  }
  claim every leg in 0..@legs.size {
    if @is_taut[leg] { can_be_taut(leg, @pull, @legs) }
  }

fn Tally.new(pull: Offset, legs: [Offset]) -> Tally {
  Tally {
    pull,
    legs,
    support_count: 0,
    share_totals: List.filled(legs.size, 0.0),
    is_taut: List.filled(legs.size, false),
    blend: proof_only(Blend { pull_weight: 0, forces: [] }),
  }
}

fn Tally.add(edit self, candidate: Support?) {
  proved require if candidate is some(found) { holds(found, @pull, @legs) }
  claim @pull == old @pull and @legs == old @legs
  claim every leg in 0..@legs.size {
    @is_taut[leg] == ((old @is_taut)[leg] or gives_share(candidate, leg, @pull))
  }

  found = candidate else return
  pull_force = F64(found.pull_weight) * @pull.to_floats().length()
  for force in found.forces {
    if force.weight == 0 { continue }
    @share_totals[force.leg] += F64(force.weight) * force.offset.to_floats().length() / pull_force
    if not @is_taut[force.leg] { @is_taut[force.leg] = found.pulls_enough(force, @pull) }
  }

  @support_count += 1
  proof blending_keeps_balance(@blend, found, @pull, @legs)
  @blend = proof_only(blended(@blend, found))
}

// Returns the legs that no support pulls on enough.
fn Tally.idle_legs(self) -> List<Size> {
  claim result.is_empty() == every is_taut in @is_taut { is_taut }
  claim every leg in result { leg < @is_taut.size and not @is_taut[leg] }

  var idle = List<Size>()
  for leg, is_taut in @is_taut {
    if not is_taut { idle.push(leg) }
  }

  idle
}

fn Tally.average(self) -> Tensions {
  Tensions {
    shares: @share_totals.map(total => total / F64(@support_count)),
    is_unique: @support_count == 1,
  }
}

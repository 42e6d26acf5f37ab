// Finds a stay: a leg that pulls back against the other legs of its knot.
//
// Such legs balance each other with no help from the flying line. Whichever way the line moves the
// knot, it can't stretch them all, so one is slack unless they've been cut short.
import ./geometry { Offset, cross, dot }
import ./support { Support, holds }

pub data Stay {
  leg: Size,         // its position among the knot's legs
  held_by: Support,  // how the other legs balance it
}

pub spec fn is_stay(stay: Stay, legs: [Offset]) -> Bool {
  stay.leg < legs.size and holds(stay.held_by, legs[stay.leg], legs)
}

pub fn find(pull: Offset, legs: [Offset]) -> Stay? {
  claim if result is some(stay) { is_stay(stay, legs) }

  // A leg that leans away from the pull is never called a stay. That's how `balance.judge` knows
  // that a lone leg in line with the pull isn't refused as one.
  claim if result is some(stay) { dot(legs[stay.leg], pull) >= 0 }

  for leg, offset in legs {
    // Legs that cancel can't all lean away from the pull, so only the others need to be tried.
    if dot(offset, pull) < 0 { continue }
    if find_support(offset, pull, legs) is some(held_by) { return Stay { leg, held_by } }
  }

  none
}

// Looks for legs that could hold `stay` as if it were the pull.
fn find_support(stay: Offset, pull: Offset, legs: [Offset]) -> Support? {
  claim if result is some(found) { holds(found, stay, legs) }

  for i in 0..legs.size {
    for j in 0..i {
      // The tolerance is only for a flat knot, which has the pull in its plane as well.
      if support.by_two(stay, legs, i, j) is some(found)
          and support.is_near_plane(pull, cross(legs[i], legs[j])) {
        return found
      }

      for k in 0..j {
        if support.by_three(stay, legs, i, j, k) is some(found) { return found }
      }
    }
  }

  none
}

// Returns the positions of the legs that the stay pulls against, in order.
pub fn Stay.opponents(self) -> List<Size> {
  @held_by.forces.filter(force => force.weight > 0).map(force => force.leg).sorted()
}

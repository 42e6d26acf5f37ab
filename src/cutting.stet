// Works out how much cord to cut for each leg.
import ./geometry { Millimetres, Point, are_opposite, is_distance }
import ./layout { Leg }
import ./statements { Mistake }

pub data Cut {
  span: Millimetres,    // from end to end, once it's tied
  length: Millimetres,  // as it's cut
}

// Whether `cut` is the leg's span plus one allowance for each of its ends.
pub spec fn is_cut_for(cut: Cut, leg: Leg) -> Bool {
  is_distance(cut.span, leg.first.point.position, leg.second.point.position)
    and cut.length == cut.span + leg.first.tie.allowance + leg.second.tie.allowance
}

// It doesn't matter which end of a leg is written first.
pub spec fn are_mirror_images(a: Leg, b: Leg) -> Bool {
  (a1, a2) = (a.first.point.position, a.second.point.position)
  (b1, b2) = (b.first.point.position, b.second.point.position)
  (are_opposite(a1, b1) and are_opposite(a2, b2)) or (are_opposite(a1, b2) and are_opposite(a2, b1))
}

// Whether there's one cut for each leg, in order, and mirror images have the same length.
pub spec fn is_cutting_list(cuts: [Cut], legs: [Leg]) -> Bool {
  cuts.size == legs.size
    and (every i in 0..legs.size { is_cut_for(cuts[i], legs[i]) })
    and every i in 0..legs.size {
      every j in 0..legs.size {
        if are_mirror_images(legs[i], legs[j]) { cuts[i].length == cuts[j].length }
      }
    }
}

// Whether two legs are mirror images, but use different amounts of cord for their knots.
pub spec fn has_uneven_images(legs: [Leg]) -> Bool {
  any i in 0..legs.size {
    any j in 0..legs.size {
      are_mirror_images(legs[i], legs[j])
        and legs[i].first.tie.allowance + legs[i].second.tie.allowance
          != legs[j].first.tie.allowance + legs[j].second.tie.allowance
    }
  }
}

// Fails if two legs are mirror images, but their allowances would make them different lengths.
pub fn cut_legs(legs: [Leg]) -> List<Cut> {
  claim if succeeds { is_cutting_list(result, legs) }
  claim if fails { has_uneven_images(legs) }

  check_mirror_images(legs)
  cuts = legs.map(cut_leg)
  prove every i in 0..legs.size {
    every j in 0..legs.size {
      if are_mirror_images(legs[i], legs[j]) { cuts[i].span == cuts[j].span }
    }
  }

  cuts
}

fn cut_leg(leg: Leg) -> Cut {
  claim is_cut_for(result, leg)

  span = leg.first.point.position.distance_to(leg.second.point.position)
  Cut { span, length: span + allowances(leg) }
}

fn allowances(leg: Leg) -> Millimetres { leg.first.tie.allowance + leg.second.tie.allowance }

fn ends(leg: Leg) -> (Point, Point) { (leg.first.point.position, leg.second.point.position) }

fn mirrored_ends(leg: Leg) -> (Point, Point) {
  (leg.first.point.position.mirrored(), leg.second.point.position.mirrored())
}

spec fn runs_between(leg: Leg, pair: (Point, Point)) -> Bool {
  ends(leg) == pair or ends(leg) == (pair.1, pair.0)
}

// Returns the position in `legs` of a leg between each pair of points, in either order.
fn index_by_ends(legs: [Leg]) -> Map<(Point, Point), Size> {
  claim every pair, index in result { index < legs.size and runs_between(legs[index], pair) }
  claim every leg in legs { result.has(ends(leg)) }
  claim every a: Point, b: Point { result.get((a, b)) == result.get((b, a)) }

  var leg_between = Map<(Point, Point), Size>()
  for index, leg in legs {
    (first, second) = ends(leg)
    leg_between[(first, second)] = index
    leg_between[(second, first)] = index
  }

  leg_between
}

fn check_mirror_images(legs: [Leg]) {
  claim if succeeds {
    every i in 0..legs.size {
      every j in 0..legs.size {
        if are_mirror_images(legs[i], legs[j]) { allowances(legs[i]) == allowances(legs[j]) }
      }
    }
  }

  claim if fails { has_uneven_images(legs) }

  leg_between = index_by_ends(legs)
  for at, leg in legs {
    invariant every i in 0..at {
      if leg_between.get(mirrored_ends(legs[i])) is some(k) {
        allowances(legs[i]) == allowances(legs[k])
      }
    }

    image = legs[leg_between.get(mirrored_ends(leg)) else continue]
    if allowances(leg) != allowances(image) {
      message = "this leg mirrors the one on line {image.line}, so they have to be the same length,"
        + " but their allowances add up to {allowances(leg)} and {allowances(image)} mm"
      fail Mistake { line: leg.line, message }
    }
  }

  // Several legs may run between the same two positions, so two mirror images are compared by way
  // of the one that the map holds.
  prove every i in 0..legs.size {
    every j in 0..legs.size {
      if are_mirror_images(legs[i], legs[j]) { allowances(legs[i]) == allowances(legs[j]) }
    }
  }
}

// Builds the second half of a bridle whose file says `mirror`.
import ./geometry { are_opposite }
import ./layout { End, Leg }
import ./statements { NamedPoint }

// `tip` and `tip'` are each other's images, and a point on the spine is its own.
pub spec fn is_point_image(image: NamedPoint, point: NamedPoint) -> Bool {
  image.role == point.role
    and are_opposite(image.position, point.position)
    and if point.position.x > 0 {
      image.name.bytes == point.name.bytes + ['\'']
    } else if point.position.x < 0 {
      point.name.bytes == image.name.bytes + ['\'']
    } else {
      image.name == point.name
    }
}

// Whether `image` runs between the images of the leg's points, and each end is tied as the leg's
// is.
pub spec fn is_leg_image(image: Leg, leg: Leg) -> Bool {
  is_point_image(image.first.point, leg.first.point)
    and is_point_image(image.second.point, leg.second.point)
    and image.first.tie == leg.first.tie
    and image.second.tie == leg.second.tie
    and image.line == leg.line
}

// Whether the leg lies on the spine, or crosses it from a point to that point's image.
pub spec fn is_own_image(leg: Leg) -> Bool {
  (leg.first.point.position.x == 0 and leg.second.point.position.x == 0)
    or is_point_image(leg.second.point, leg.first.point)
}

// Whether `whole` is just the legs of `half` in order, each followed by one image unless it's its
// own.
pub spec fn is_completion(whole: [Leg], half: [Leg]) -> Bool {
  claim if result {
    every listed in whole {
      any original in half { listed == original or is_leg_image(listed, original) }
    }
  }

  leg = half.last() else return whole.is_empty()
  at = whole.size - if is_own_image(leg) { 1 } else { 2 }
  at >= 0
    and whole[at] == leg
    and (is_own_image(leg) or is_leg_image(whole[at + 1], leg))
    and is_completion(whole[..at], half[..half.size - 1])
}

// Whether the bridle looks the same in the mirror, ties and all.
pub spec fn is_symmetric(legs: [Leg]) -> Bool {
  every leg in legs {
    is_own_image(leg) or any image in legs { is_leg_image(image, leg) }
  }
}

pub fn with_images(half: [Leg]) -> List<Leg> {
  claim is_completion(result, half)
  claim is_symmetric(result)
  claim every leg in result {
    any original in half { leg == original or is_leg_image(leg, original) }
  }

  var whole = List<Leg>()
  for at, leg in half {
    // The legs that are done have their images.
    invariant is_completion(whole, half[..at])

    whole.push(leg)
    if leg_image(leg) is some(image) { whole.push(image) }
  }

  whole
}

// Returns none if the leg is its own mirror image.
fn leg_image(leg: Leg) -> Leg? {
  claim if result is some(image) {
    is_leg_image(image, leg) and not is_own_image(leg)
  } else {
    is_own_image(leg)
  }

  (first, second) = (point_image(leg.first.point), point_image(leg.second.point))
  if first == leg.second.point or (first == leg.first.point and second == leg.second.point) {
    return none
  }

  Leg {
    first: End { ..leg.first, point: first },
    second: End { ..leg.second, point: second },
    line: leg.line,
  }
}

pub fn point_image(point: NamedPoint) -> NamedPoint {
  claim is_point_image(result, point)

  if point.position.x == 0 { return point }
  name = if point.position.x > 0 {
    "{point.name}'"
  } else {
    point.name.strip_suffix("'") else panic("only an image is on the far side")
  }

  NamedPoint { name, role: point.role, position: point.position.mirrored() }
}

// Builds the second half of a bridle whose file says `mirror`.
import ./geometry { are_opposite }
import ./layout { End, Leg }
import ./statements { Place }

// `tip` and `tip'` are each other's images, and a point on the spine is its own.
pub spec fn is_place_image(image: Place, place: Place) -> Bool {
  image.role == place.role
    and are_opposite(image.position, place.position)
    and if place.position.x > 0 {
      image.name.bytes == place.name.bytes + ['\'']
    } else if place.position.x < 0 {
      place.name.bytes == image.name.bytes + ['\'']
    } else {
      image.name == place.name
    }
}

// Whether `image` runs between the images of the leg's points, and each end is tied as the leg's
// is.
pub spec fn is_leg_image(image: Leg, leg: Leg) -> Bool {
  is_place_image(image.first.place, leg.first.place)
    and is_place_image(image.second.place, leg.second.place)
    and image.first.tie == leg.first.tie
    and image.second.tie == leg.second.tie
    and image.line == leg.line
}

// Whether the leg lies on the spine, or crosses it from a point to that point's image.
pub spec fn is_own_image(leg: Leg) -> Bool {
  (leg.first.place.position.x == 0 and leg.second.place.position.x == 0)
    or is_place_image(leg.second.place, leg.first.place)
}

// Whether `whole` is just the legs of `half` in order, each followed by one image unless it's its
// own.
pub spec fn is_completion(whole: [Leg], half: [Leg]) -> Bool {
  claim if result {
    every listed in whole {
      any original in half { listed == original or is_leg_image(listed, original) }
    }
  }

  leg = half.last() else return whole.is_empty()
  at = whole.size - if is_own_image(leg) { 1 } else { 2 }
  at >= 0
    and whole[at] == leg
    and (is_own_image(leg) or is_leg_image(whole[at + 1], leg))
    and is_completion(whole[..at], half[..half.size - 1])
}

// Whether the bridle looks the same in the mirror, ties and all.
pub spec fn is_symmetric(legs: [Leg]) -> Bool {
  every leg in legs {
    is_own_image(leg) or any image in legs { is_leg_image(image, leg) }
  }
}

pub fn with_images(half: [Leg]) -> List<Leg> {
  claim is_completion(result, half)
  claim is_symmetric(result)
  claim every leg in result {
    any original in half { leg == original or is_leg_image(leg, original) }
  }

  var whole = List<Leg>()
  for at, leg in half {
    // The legs that are done have their images.
    invariant is_completion(whole, half[..at])

    whole.push(leg)
    if leg_image(leg) is some(image) { whole.push(image) }
  }

  whole
}

// Returns none if the leg is its own mirror image.
fn leg_image(leg: Leg) -> Leg? {
  claim if result is some(image) {
    is_leg_image(image, leg) and not is_own_image(leg)
  } else {
    is_own_image(leg)
  }

  (first, second) = (place_image(leg.first.place), place_image(leg.second.place))
  if first == leg.second.place or (first == leg.first.place and second == leg.second.place) {
    return none
  }

  Leg {
    first: End { ..leg.first, place: first },
    second: End { ..leg.second, place: second },
    line: leg.line,
  }
}

pub fn place_image(place: Place) -> Place {
  claim is_place_image(result, place)

  if place.position.x == 0 { return place }
  name = if place.position.x > 0 {
    "{place.name}'"
  } else {
    place.name.strip_suffix("'") else panic("only an image is on the far side")
  }

  Place { name, role: place.role, position: place.position.mirrored() }
}

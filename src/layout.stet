// A bridle's points and legs, and the rules that they always keep.
import ./statements { Angle, Load, Place, Tie }

pub data End { place: Place, tie: Tie }

// One piece of cord, and the line of the file that gives it.
pub data Leg { first: End, second: End, line: Int }

// A value, and the line of the file that gives it.
pub data Given<T> { value: T, line: Int }

pub type Layout {
  pub readonly angle: Angle,
  pub readonly tow_knot: Place,  // The flying line is tied here.
  pub readonly legs: List<Leg>,
  pub readonly loads: Map<Text, Given<Load>>,  // by the name on an `attach` line
}
  claim @tow_knot.role == :knot and any leg in @legs { is_tied_to(leg, @tow_knot) }
  claim every leg in @legs { can_be_pulled(leg) }
  claim has_distinct_names(@legs)
  claim has_no_repeats(@legs)

pub fn Layout.new(
  angle: Angle,
  take tow_knot: Place,
  take legs: List<Leg>,
  take loads: Map<Text, Given<Load>>,
) -> Layout {
  proved require tow_knot.role == :knot and any leg in legs { is_tied_to(leg, tow_knot) }
  proved require every leg in legs { can_be_pulled(leg) }
  proved require has_distinct_names(legs) and has_no_repeats(legs)

  Layout { angle, tow_knot, legs, loads }
}

pub spec fn is_tied_to(leg: Leg, place: Place) -> Bool {
  leg.first.place == place or leg.second.place == place
}

// Whether the leg has a length, and a knot on at least one end.
pub spec fn can_be_pulled(leg: Leg) -> Bool {
  leg.first.place.position != leg.second.place.position
    and (leg.first.place.role == :knot or leg.second.place.role == :knot)
}

// Whether each name stands for just one point.
pub spec fn has_distinct_names(legs: [Leg]) -> Bool {
  every a in legs {
    every b in legs {
      agree(a.first.place, b.first.place)
        and agree(a.first.place, b.second.place)
        and agree(a.second.place, b.second.place)
    }
  }
}

spec fn agree(a: Place, b: Place) -> Bool { a.name != b.name or a == b }

// Whether no two legs join the same two points.
pub spec fn has_no_repeats(legs: [Leg]) -> Bool {
  every i in 0..legs.size {
    every j in 0..i {
      not joins(legs[j], legs[i].first.place.name, legs[i].second.place.name)
    }
  }
}

pub spec fn joins(leg: Leg, a: Str, b: Str) -> Bool {
  (first, second) = (leg.first.place.name, leg.second.place.name)
  (first == a and second == b) or (first == b and second == a)
}

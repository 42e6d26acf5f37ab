// A bridle's points and legs, and the rules that they always keep.
import ./statements { Angle, Load, NamedPoint, Tie }

pub data End { point: NamedPoint, tie: Tie }

// One piece of cord, and the line of the file that gives it.
pub data Leg { first: End, second: End, line: Int }

// A value, and the line of the file that gives it.
pub data Given<T> { value: T, line: Int }

pub type Layout {
  pub readonly angle: Angle,
  pub readonly tow_knot: NamedPoint,  // The flying line is tied here.
  pub readonly legs: List<Leg>,
  pub readonly loads: Map<Text, Given<Load>>,  // by the name on an `attach` line
}
  claim @tow_knot.role == :knot and any leg in @legs { is_tied_to(leg, @tow_knot) }
  claim every leg in @legs { can_be_pulled(leg) }
  claim has_distinct_names(@legs)
  claim has_no_repeats(@legs)

pub fn Layout.new(
  angle: Angle,
  take tow_knot: NamedPoint,
  take legs: List<Leg>,
  take loads: Map<Text, Given<Load>>,
) -> Layout {
  proved require tow_knot.role == :knot and any leg in legs { is_tied_to(leg, tow_knot) }
  proved require every leg in legs { can_be_pulled(leg) }
  proved require has_distinct_names(legs) and has_no_repeats(legs)

  Layout { angle, tow_knot, legs, loads }
}

pub spec fn is_tied_to(leg: Leg, point: NamedPoint) -> Bool {
  leg.first.point == point or leg.second.point == point
}

// Whether the leg has a length, and a knot on at least one end.
pub spec fn can_be_pulled(leg: Leg) -> Bool {
  leg.first.point.position != leg.second.point.position
    and (leg.first.point.role == :knot or leg.second.point.role == :knot)
}

// Whether each name stands for just one point.
pub spec fn has_distinct_names(legs: [Leg]) -> Bool {
  every a in legs {
    every b in legs {
      agree(a.first.point, b.first.point)
        and agree(a.first.point, b.second.point)
        and agree(a.second.point, b.second.point)
    }
  }
}

spec fn agree(a: NamedPoint, b: NamedPoint) -> Bool { a.name != b.name or a == b }

// Whether no two legs join the same two points.
pub spec fn has_no_repeats(legs: [Leg]) -> Bool {
  every i in 0..legs.size {
    every j in 0..i {
      not joins(legs[j], legs[i].first.point.name, legs[i].second.point.name)
    }
  }
}

pub spec fn joins(leg: Leg, a: Str, b: Str) -> Bool {
  (first, second) = (leg.first.point.name, leg.second.point.name)
  (first == a and second == b) or (first == b and second == a)
}

// Says what it means for a layout to be the one that a file describes. Only claims use this.
import big
import ./geometry { Point }
import ./layout { End, Given, Layout, Leg, is_tied_to }
import ./mirroring { is_completion, is_point_image }
import ./statements { Load, NamedEnd, NamedPoint, Scale, Statement, Tie }

// Whether the layout is the one that the file would describe, if its placed knots were fixed at
// `positions`, and then every position were multiplied by hand.
pub spec fn is_reading_once_scaled(
  layout: Layout,
  file: [(Int, Statement)],
  positions: Map<Text, Point>,
  scale: Scale,
) -> Bool {
  is_scale_of(scale, file) and any fixed: List<(Int, Statement)>, scaled: List<(Int, Statement)> {
    has_knots_fixed(fixed, file, positions)
      and has_points_scaled(scaled, fixed, scale)
      and is_reading_of(layout, scaled)
  }
}

// Whatever the scale, each end has an allowance just as the file gives it.
pub proof fn allowances_are_never_scaled(
  layout: Layout,
  file: [(Int, Statement)],
  positions: Map<Text, Point>,
  scale: Scale,
) {
  require is_reading_once_scaled(layout, file, positions, scale)
  claim every leg in layout.legs {
    gives_tie(file, leg.first.tie) and gives_tie(file, leg.second.tie)
  }
}

pub spec fn is_scale_of(scale: Scale, file: [(Int, Statement)]) -> Bool {
  (any entry in file { entry.1 is :scale(given) and given == scale })
    or (scale == 1 and every entry in file { entry.1 is not :scale(_) })
}

// Whether `scaled` is the plan with its positions multiplied, and nothing else changed.
pub spec fn has_points_scaled(
  scaled: [(Int, Statement)],
  plan: [(Int, Statement)],
  scale: Scale,
) -> Bool {
  scaled.size == plan.size and every i in 0..plan.size {
    scaled[i].0 == plan[i].0 and is_scaled_as(scaled[i].1, plan[i].1, scale, says_mirror(plan))
  }
}

// With `mirror`, a point is on the spine at both sizes or at neither, so no image is lost.
pub spec fn is_scaled_as(
  scaled: Statement,
  written: Statement,
  scale: Scale,
  is_mirrored: Bool,
) -> Bool {
  :point(given) = written else return identical(scaled, written)
  scaled is :point(point)
    and point.name == given.name
    and point.role == given.role
    and is_multiple(point.position, given.position, scale)
    and if is_mirrored { (point.position.x == 0) == (given.position.x == 0) }
}

// Whether `scaled` is `point` times `scale`, to the nearest micrometre, halves away from zero.
pub spec fn is_multiple(scaled: Point, point: Point, scale: Scale) -> Bool {
  big.is_rounded_quotient(scaled.x, point.x * scale.units, 1000, :half_up)
    and big.is_rounded_quotient(scaled.y, point.y * scale.units, 1000, :half_up)
    and big.is_rounded_quotient(scaled.z, point.z * scale.units, 1000, :half_up)
}

// Whether the layout is the one that the file would describe, if each of its `place` lines were a
// `knot` line with that knot's entry in `positions`.
pub spec fn is_reading_once_placed(
  layout: Layout,
  file: [(Int, Statement)],
  positions: Map<Text, Point>,
) -> Bool {
  any fixed: List<(Int, Statement)> {
    has_knots_fixed(fixed, file, positions) and is_reading_of(layout, fixed)
  }
}

pub spec fn has_knots_fixed(
  fixed: [(Int, Statement)],
  file: [(Int, Statement)],
  positions: Map<Text, Point>,
) -> Bool {
  fixed.size == file.size and every i in 0..file.size {
    fixed[i].0 == file[i].0 and is_fixed_as(fixed[i].1, file[i].1, positions)
  }
}

pub spec fn is_fixed_as(fixed: Statement, written: Statement, positions: Map<Text, Point>) -> Bool {
  :placed_knot(knot) = written else return identical(fixed, written)
  fixed is :point(point)
    and point.name == knot.name
    and point.role == :knot
    and positions.get(knot.name) == point.position
}

// Whether the layout has all that the file's statements give, and nothing else.
pub spec fn is_reading_of(layout: Layout, file: [(Int, Statement)]) -> Bool {
  has_nothing_twice(file)
    and (any entry in file { entry.1 is :angle(angle) and identical(angle, layout.angle) })
    and (any entry in file { entry.1 is :tow_knot(name) and name == layout.tow_knot.name })
    and (every entry in file {
      if entry.1 is :point(point) {
        any leg in layout.legs { is_tied_to(leg, point) }
      }
    })
    and are_loads_of(layout.loads, file)
    and any written: List<Leg> {
      are_as_written(written, file)
        and if says_mirror(file) {
          is_completion(layout.legs, written)
        } else {
          layout.legs == written
        }
    }
}

// Whether these are just the file's loads, and each is for a point that an `attach` line names.
pub spec fn are_loads_of(loads: Map<Text, Given<Load>>, file: [(Int, Statement)]) -> Bool {
  (every entry in file {
    if entry.1 is :load(point, load) { loads.get(point)?.value == load }
  })
    and every point, load in loads {
      gives_load(file, point, load.value) and attaches(file, point)
    }
}

pub spec fn gives_load(file: [(Int, Statement)], point: Str, load: Int) -> Bool {
  any entry in file {
    entry.1 is :load(name, given) and name == point and given == load
  }
}

pub spec fn attaches(file: [(Int, Statement)], name: Str) -> Bool {
  any entry in file {
    entry.1 is :point(point) and point.name == name and point.role == :attachment
  }
}

// Whether there's one leg for each `leg` line, in order.
pub spec fn are_as_written(legs: [Leg], file: [(Int, Statement)]) -> Bool {
  entries = leg_entries(file)
  legs.size == entries.size and every i in 0..legs.size {
    legs[i].line == entries[i].0
      and entries[i].1 is :leg(first, second)
      and is_as_written(legs[i].first, first, file)
      and is_as_written(legs[i].second, second, file)
  }
}

pub spec fn leg_entries(file: [(Int, Statement)]) -> [(Int, Statement)] {
  file.filter(entry => entry.1 is :leg(_, _))
}

// Whether the end has the point and the allowance that the file gives for its names.
pub spec fn is_as_written(end: End, named: NamedEnd, file: [(Int, Statement)]) -> Bool {
  end.point.name == named.point
    and end.tie.name == named.tie
    and gives_tie(file, end.tie)
    and (gives_point(file, end.point) or gives_image(file, end.point))
}

pub spec fn gives_tie(file: [(Int, Statement)], tie: Tie) -> Bool {
  any entry in file { entry.1 is :tie(given) and given == tie }
}

pub spec fn gives_point(file: [(Int, Statement)], point: NamedPoint) -> Bool {
  any entry in file { entry.1 is :point(given) and given == point }
}

pub spec fn gives_image(file: [(Int, Statement)], image: NamedPoint) -> Bool {
  says_mirror(file)
    and any entry in file { entry.1 is :point(given) and is_point_image(image, given) }
}

pub spec fn says_mirror(file: [(Int, Statement)]) -> Bool {
  any entry in file { entry.1 is :mirror }
}

// Whether no line could overrule another. A layout's own claims rule out a leg that's there twice.
pub spec fn has_nothing_twice(file: [(Int, Statement)]) -> Bool {
  every i in 0..file.size {
    every j in 0..i { not give_the_same(file[j].1, file[i].1) }
  }
}

pub spec fn give_the_same(a: Statement, b: Statement) -> Bool {
  match a {
    :angle(_) => b is :angle(_)
    :tow_knot(_) => b is :tow_knot(_)
    :mirror => b is :mirror
    :scale(_) => b is :scale(_)
    :tie(tie) => b is :tie(other) and other.name == tie.name
    :point(point) => b is :point(other) and other.name == point.name
    :placed_knot(knot) => b is :placed_knot(other) and other.name == knot.name
    :load(point, _) => b is :load(other, _) and other == point
    :leg(_, _) => false
  }
}

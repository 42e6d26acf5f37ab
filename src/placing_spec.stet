// Says what it means for knots to be where the rules for placing put them. Only claims use this.
import ./aiming { Aim, is_toward, is_up_the_line, reaches }
import ./branching { Fork, are_forks_of }
import ./geometry { Point }
import ./layout { Given }
import ./placing { Sketch }
import ./reading { is_reading_once_placed, says_mirror }
import ./statements { NamedPoint, PlacedKnot, Statement }

// Whether `placed` has just the knots of the file's `place` lines, each where the rules put it.
pub spec fn is_placement_for(placed: Map<Text, Point>, file: [(Int, Statement)]) -> Bool {
  if placed.is_empty() {
    return every entry in file { entry.1 is not :placed_knot(_) }
  }

  any sketch: Sketch, forks: List<Fork>, aims: Map<Text, Aim>, positions: Map<Text, Point> {
    is_sketch_of(sketch, file)
      and are_forks_of(forks, sketch.layout)
      and (every fork in forks { has_its_aim(fork, aims, sketch) })
      and (every fork in forks { has_its_position(fork, aims, positions, sketch) })
      and (every name, _ in sketch.place_lines { placed.has(name) })
      and every name, position in placed {
        sketch.place_lines.has(name) and positions.get(name) == position
      }
  }
}

// Whether the sketch is the file's bridle, with each placed knot off the spine just if it has an
// image.
pub spec fn is_sketch_of(sketch: Sketch, file: [(Int, Statement)]) -> Bool {
  is_reading_once_placed(sketch.layout, file, sketch.stand_ins)
    and sketch.is_mirrored == says_mirror(file)
    and are_place_lines_of(sketch.place_lines, file)
    and every name, given in sketch.place_lines {
      has_image =
        sketch.is_mirrored and not given.value.says_spine and name != sketch.layout.tow_knot.name
      sketch.stand_ins.get(name)?.x == if has_image { 1 } else { 0 }
    }
}

pub spec fn are_place_lines_of(
  place_lines: Map<Text, Given<PlacedKnot>>,
  file: [(Int, Statement)],
) -> Bool {
  (every entry in file {
    if entry.1 is :placed_knot(knot) { place_lines.has(knot.name) }
  })
    and every name, given in place_lines {
      given.value.name == name
        and any entry in file { entry.1 is :placed_knot(knot) and knot == given.value }
    }
}

// An image has its original's load and length.
pub spec fn original_name(point: NamedPoint, sketch: Sketch) -> Str {
  if not sketch.is_mirrored or point.position.x >= 0 { return point.name }
  point.name.strip_suffix("'") else point.name
}

// A leg's weight, and that times the position at which its far end counts.
pub spec data Moment { weight: Int, x: Int, y: Int, z: Int }

pub spec fn moment_of(far_end: NamedPoint, aims: Map<Text, Aim>, sketch: Sketch) -> Moment {
  name = original_name(far_end, sketch)
  aim = aims.get(far_end.name) else Aim {}
  if far_end.role == :knot and sketch.place_lines.has(name) {
    return Moment { weight: aim.weight, x: aim.x, y: aim.y, z: aim.z }
  }

  weight = if far_end.role == :knot {
    aim.weight
  } else {
    sketch.layout.loads.get(name)?.value else 1
  }

  at = far_end.position
  Moment { weight, x: weight * at.x, y: weight * at.y, z: weight * at.z }
}

// Whether the knot's aim is the weighted average of its onward legs' far ends.
pub spec fn has_its_aim(fork: Fork, aims: Map<Text, Aim>, sketch: Sketch) -> Bool {
  aims.get(fork.knot.name) is some(aim) and is_aim_for(aim, fork.branches, aims, sketch)
}

pub spec fn is_aim_for(
  aim: Aim,
  branches: [branching.Branch],
  aims: Map<Text, Aim>,
  sketch: Sketch,
) -> Bool {
  (every branch in branches {
    branch.far_end.role == :attachment or aims.has(branch.far_end.name)
  })
    and aim.weight == branches.sum(branch => moment_of(branch.far_end, aims, sketch).weight)
    and aim.x == branches.sum(branch => moment_of(branch.far_end, aims, sketch).x)
    and aim.y == branches.sum(branch => moment_of(branch.far_end, aims, sketch).y)
    and aim.z == branches.sum(branch => moment_of(branch.far_end, aims, sketch).z)
}

pub spec fn has_its_position(
  fork: Fork,
  aims: Map<Text, Aim>,
  positions: Map<Text, Point>,
  sketch: Sketch,
) -> Bool {
  position = positions.get(fork.knot.name) else return false
  aim = aims.get(fork.knot.name) else return false
  stem = fork.stem else return is_position_for(position, fork.knot, aim, none, sketch)
  positions.get(stem.far_end.name) is some(start)
    and is_position_for(position, fork.knot, aim, start, sketch)
}

// `start` is where the knot before this one is, or none if this is the flying line's.
pub spec fn is_position_for(
  position: Point,
  knot: NamedPoint,
  aim: Aim,
  start: Point?,
  sketch: Sketch,
) -> Bool {
  opaque
  given = sketch.place_lines.get(original_name(knot, sketch)) else return position == knot.position
  length = given.value.length
  aim.weight > 0
    and if start is some(before) {
      not reaches(length, aim, before)
        and is_toward(position, aim, before, length)
        and (knot.position.x <= 0 or position.x > 0)
    } else {
      is_up_the_line(position, aim, sketch.layout.angle, length)
    }
}

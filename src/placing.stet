// Finds a position for each knot that the file gives by a `place` line.
//
// Which legs lead on from a knot doesn't depend on where it is. So the file is first read as a
// sketch, with a stand-in position for each placed knot. That gives the forks, and finds the same
// mistakes for placed knots as for fixed ones.
part proofs/placing

import ./aiming { Aim }
import ./branching { Branch, Fork }
import ./geometry { Point }
import ./layout { Given, Layout }
import ./lookup
import ./mirroring
import ./placing_spec { has_its_aim, has_its_position, moment_of }
import ./reading
import ./statements { ExactMillimetres, Mistake, NamedPoint, PlacedKnot, Statement }

pub data Sketch {
  layout: Layout,
  place_lines: Map<Text, Given<PlacedKnot>>,
  stand_ins: Map<Text, Point>,  // where the layout has each of those knots
  is_mirrored: Bool,
}

// Returns the position of each placed knot, in the file's order.
pub fn place_knots(file: [(Int, Statement)]) -> Map<Text, Point> {
  claim if succeeds { placing_spec.is_placement_for(result, file) }

  place_lines = find_place_lines(file)
  if place_lines.is_empty() { return Map() }
  is_mirrored = file.any(entry => entry.1 is :mirror)
  for _, given in place_lines {
    if given.value.says_spine and not is_mirrored {
      fail misplaced(given, "\"spine\" needs a \"mirror\" line")
    }
  }

  stand_ins = choose_stand_ins(file, place_lines, is_mirrored)
  layout = lookup.layout_of(fix_knots(file, stand_ins))
  sketch = Sketch { layout, place_lines, stand_ins, is_mirrored }

  forks = branching.find_forks(sketch.layout)
  aims = sketch.aims(forks)
  positions = sketch.positions(forks, aims)
  var found = Map<Text, Point>()
  for name, _ in sketch.place_lines {
    found[name] = positions.get(name) else panic("every knot has a fork")
  }

  prove reading.is_reading_once_placed(sketch.layout, file, sketch.stand_ins)
  prove every entry in file {
    if entry.1 is :tow_knot(name) { name == sketch.layout.tow_knot.name }
  }

  prove names_one_line(file, sketch.layout.tow_knot.name)
  prove placing_spec.is_sketch_of(sketch, file)
  prove every name, _ in sketch.place_lines { found.has(name) }
  prove every name, position in found {
    sketch.place_lines.has(name) and positions.get(name) == position
  }

  prove not found.is_empty()
  found
}

// Turns each `place` line into a `knot` line, with the position that's in `positions`.
pub fn fix_knots(
  take file: List<(Int, Statement)>,
  positions: Map<Text, Point>,
) -> List<(Int, Statement)> {
  claim reading.has_knots_fixed(result, old file, positions)

  for edit entry in file {
    if entry.1 is :placed_knot(knot) {
      position = positions.get(knot.name) else panic("every placed knot has a position")
      entry.1 = :point(NamedPoint { name: knot.name, role: :knot, position })
    }
  }

  file
}

fn find_place_lines(file: [(Int, Statement)]) -> Map<Text, Given<PlacedKnot>> {
  claim placing_spec.are_place_lines_of(result, file)

  var place_lines = Map<Text, Given<PlacedKnot>>()
  for (line, statement) in file {
    if statement is :placed_knot(knot) { place_lines[knot.name] = Given { value: knot, line } }
  }

  place_lines
}

// Each stand-in has a y of its own, so that it can't make a leg of no length. It's off the
// spine if its knot has an image.
fn choose_stand_ins(
  file: [(Int, Statement)],
  place_lines: Map<Text, Given<PlacedKnot>>,
  is_mirrored: Bool,
) -> Map<Text, Point> {
  claim every tow: Text {
    if names_one_line(file, tow) {
      every name, given in place_lines {
        result.get(name)?.x
          == if is_mirrored and not given.value.says_spine and name != tow { 1 } else { 0 }
      }
    }
  }

  var taken = Set<Int>(), tow_name: Text? = none
  for at, (_, statement) in file {
    invariant if tow_name is some(name) {
      any entry in file { entry.1 is :tow_knot(other) and other == name }
    } else {
      every i in 0..at { file[i].1 is not :tow_knot(_) }
    }

    if statement is :point(point) { taken.add(point.position.y) }
    if statement is :tow_knot(name) { tow_name = name }
  }

  var positions = Map<Text, Point>(), y = 0
  for name, given in place_lines {
    while not taken.add(y) { y += 1 }
    has_image = is_mirrored and not given.value.says_spine and name != tow_name
    positions[name] = Point { x: if has_image { 1 } else { 0 }, y, z: 0 }
  }

  positions
}

// Returns the name that the file gives this point by, or its original if it's an image.
fn Sketch.written_name(self, point: NamedPoint) -> Text {
  claim result == placing_spec.original_name(point, self)

  if @is_mirrored and point.position.x < 0 { mirroring.point_image(point).name } else { point.name }
}

// Returns the `place` line for this point, or none if its position is given.
fn Sketch.line_for(self, point: NamedPoint) -> read Given<PlacedKnot>? {
  @place_lines.get(@written_name(point))
}

// Works from the kite toward the line. A fixed knot gets an aim too, but only its weight is used.
fn Sketch.aims(self, forks: [Fork]) -> Map<Text, Aim> {
  proved require have_distinct_names(forks)
  claim every fork in forks { has_its_aim(fork, result, self) }

  var aims = Map<Text, Aim>()
  for at, fork in reverse forks {
    invariant every i in 0..at { not aims.has(forks[i].knot.name) }
    invariant every i in at..forks.size { has_its_aim(forks[i], aims, self) }

    aim = @aim(fork.branches, aims)
    spec before = aims
    aims[fork.knot.name] = aim
    proof aim_is_kept(aim, fork.branches, before, aims, self)
    prove every i in at + 1..forks.size { has_its_aim(forks[i], aims, self) } by {
      aim_is_kept(before[forks[i].knot.name], forks[i].branches, before, aims, self)
    }
  }

  aims
}

fn Sketch.aim(self, branches: [Branch], aims: Map<Text, Aim>) -> Aim {
  claim placing_spec.is_aim_for(result, branches, aims, self)

  var aim = Aim {}
  for branch in branches { aim = aim.plus(@counted(branch.far_end, aims)) }

  aim
}

// Returns what a leg with this far end adds to its knot's aim.
fn Sketch.counted(self, far_end: NamedPoint, aims: Map<Text, Aim>) -> Aim {
  spec moment = moment_of(far_end, aims, self)
  claim far_end.role == :attachment or aims.has(far_end.name)
  claim (result.weight, result.x, result.y, result.z)
    == (moment.weight, moment.x, moment.y, moment.z)

  if far_end.role == :attachment {
    return Aim.at(far_end.position, @layout.loads.get(@written_name(far_end))?.value else 1)
  }

  aim = aims.get(far_end.name) else panic("a fork comes after the one that pulls on it")
  if @line_for(far_end) is none { Aim.at(far_end.position, aim.weight) } else { aim }
}

// Works from the line toward the kite, and returns the position of every knot. Images are
// placed by the same rule as their originals, which treats both sides alike.
fn Sketch.positions(self, forks: [Fork], aims: Map<Text, Aim>) -> Map<Text, Point> {
  proved require have_distinct_names(forks)
  claim if succeeds {
    every fork in forks { has_its_position(fork, aims, result, self) }
  }

  var positions = Map<Text, Point>()
  for at, fork in forks {
    invariant every i in at..forks.size { not positions.has(forks[i].knot.name) }
    invariant every i in 0..at { has_its_position(forks[i], aims, positions, self) }

    start = fork.stem.map(stem => {
      positions.get(stem.far_end.name) else panic("a fork comes after the one that pulls on it")
    })

    aim = aims.get(fork.knot.name) else panic("every fork has an aim")
    positions[fork.knot.name] = @position(fork.knot, aim, start)
  }

  positions
}

// `start` is where the knot before this one is, or none if this is the flying line's.
fn Sketch.position(self, knot: NamedPoint, aim: Aim, start: Point?) -> Point {
  claim if succeeds { placing_spec.is_position_for(result, knot, aim, start, self) }

  given = @line_for(knot) else return knot.position
  length = given.value.length
  if aim.weight == 0 { fail misplaced(given, "it leads to no point on the kite") }
  before = start else {
    return aim.up_the_line(@layout.angle, length)
      else fail misplaced(given, "it lands more than 100000 mm from the origin on one axis")
  }

  position = aim.approach(before, length) else {
    why = "a length of {ExactMillimetres.units(length)} mm reaches or passes its aim, which is"
      + " {aim.distance_from(before)} mm from the knot before it"
    fail misplaced(given, why)
  }

  // Only a knot with an image has a stand-in that's off the spine.
  if knot.position.x > 0 and position.x <= 0 {
    why = "it has an image, so it has to land at x above 0, and not at"
      + " {ExactMillimetres.units(position.x)}. If it belongs on the spine, end this line with \"spine\""
    fail misplaced(given, why)
  }

  position
}

fn misplaced(given: Given<PlacedKnot>, why: Str) -> Mistake {
  Mistake { line: given.line, message: "knot {given.value.name} can't be placed: {why}" }
}

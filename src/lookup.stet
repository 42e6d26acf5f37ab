// Makes a layout from a file's statements, by looking up their names. They can be in any order.
part proofs/lookup

import ./layout { End, Given, Layout, Leg, can_be_pulled, has_no_repeats, is_tied_to, joins }
import ./mirroring { is_point_image }
import ./reading { has_nothing_twice, is_reading_of }
import ./statements { Angle, Load, Mistake, NamedEnd, NamedPoint, Statement, Tie }

// What the file says, before the names in its legs are looked up.
type Draft {
  angle: Given<Angle>? = none,
  tow_knot: Given<Text>? = none,
  mirror_line: Int? = none,
  scale_line: Int? = none,
  ties: Map<Text, Given<Tie>> = Map(),
  points: Map<Text, Given<NamedPoint>> = Map(),
  legs: List<Given<(NamedEnd, NamedEnd)>> = [],
  loads: Map<Text, Given<Load>> = Map(),
}
  claim every name, point in @points { point.value.name == name }

// `fixed` has no `place` lines.
pub fn layout_of(take fixed: List<(Int, Statement)>) -> Layout {
  claim if succeeds { is_reading_of(result, old fixed) }

  spec file = fixed
  var draft = Draft.of(fixed)
  drop(fixed)  // This saves a fifth of the memory that a large bridle takes.
  draft.check_loads()
  if draft.mirror_line is not none { draft.add_mirrored_points() }
  angle = draft.angle else fail missing("the flying angle", "angle 75")
  tow_name = draft.tow_knot else fail missing("where the flying line is tied", "line tow")
  tow_knot = draft.point(tow_name.value, tow_name.line)
  if tow_knot.role != :knot {
    message = "the flying line has to be tied to a knot, and {tow_knot.name} is on the kite"
    fail Mistake { line: tow_name.line, message }
  }

  if draft.mirror_line is not none and tow_knot.position.x != 0 {
    fail Mistake {
      line: tow_name.line,
      message: "with \"mirror\", the flying line has to be tied at x = 0",
    }
  }

  var legs = draft.look_up_legs()
  spec written = legs
  prove every _, point in draft.points {
    reading.gives_point(file, point.value) or reading.gives_image(file, point.value)
  }

  prove reading.are_as_written(written, file)
  if draft.mirror_line is not none { legs = mirroring.with_images(legs) }
  prove every leg in legs { are_ends_listed(leg, draft.points) }
  check_no_leg_is_repeated(legs)
  check_every_point_is_used(draft.points, legs)
  prove every entry in file {
    if entry.1 is :point(point) { is_listed(point, draft.points) }
  }

  prove every entry in file {
    if entry.1 is :point(point) {
      any leg in legs { is_tied_to(leg, point) }
    }
  }

  prove reading.says_mirror(file) == (draft.mirror_line is not none)
  Layout.new(angle.value, tow_knot, legs, draft.loads)
}

fn missing(what: Str, example: Str) -> Mistake {
  Mistake { line: none, message: "the file doesn't give {what}, as in \"{example}\"" }
}

fn repeated(what: Str, line: Int, earlier_line: Int) -> Mistake {
  Mistake { line, message: "{what} is already given on line {earlier_line}" }
}

fn Draft.of(file: [(Int, Statement)]) -> Draft {
  claim if succeeds { is_draft_of(result, file) and has_nothing_twice(file) }

  var draft = Draft {}
  for at, (line, statement) in file {
    invariant is_draft_of(draft, file[..at]) and has_nothing_twice(file[..at])

    match statement {
      :angle(angle) => {
        if draft.angle is some(earlier) { fail repeated("the angle", line, earlier.line) }
        draft.angle = Given { value: angle, line }
      }
      :tow_knot(name) => {
        if draft.tow_knot is some(earlier) { fail repeated("the flying line", line, earlier.line) }
        draft.tow_knot = Given { value: name, line }
      }
      :mirror => {
        if draft.mirror_line is some(earlier) { fail repeated("\"mirror\"", line, earlier) }
        draft.mirror_line = line
      }
      :scale(_) => {
        if draft.scale_line is some(earlier) { fail repeated("the scale", line, earlier) }
        draft.scale_line = line
      }
      :tie(tie) => draft.add_tie(tie, line)
      :point(point) => draft.add_point(point, line)
      :placed_knot(_) => panic("a placed knot has been replaced by a fixed one")
      :leg(first, second) => draft.legs.push(Given { value: (first, second), line })
      :load(point, load) => draft.add_load(point, load, line)
    }
  }

  draft
}

fn Draft.add_tie(edit self, tie: Tie, line: Int) {
  if @ties.get(tie.name) is some(earlier) {
    fail repeated("the allowance for {tie.name}", line, earlier.line)
  }

  @ties[tie.name] = Given { value: tie, line }
}

fn Draft.add_point(edit self, point: NamedPoint, line: Int) {
  if @points.get(point.name) is some(earlier) {
    fail repeated("a point called {point.name}", line, earlier.line)
  }

  @points[point.name] = Given { value: point, line }
}

fn Draft.add_load(edit self, point: Str, load: Load, line: Int) {
  if @loads.get(point) is some(earlier) {
    fail repeated("the load for {point}", line, earlier.line)
  }

  @loads[point] = Given { value: load, line }
}

// This comes before the images are added, since an image can't be given a load of its own.
fn Draft.check_loads(self) {
  claim succeeds == every point, _ in @loads { @points.get(point)?.value.role == :attachment }

  for point, load in @loads {
    if @points.get(point)?.value.role != :attachment {
      message = "{point} can't take a load, since no \"attach\" line names it"
      fail Mistake { line: load.line, message }
    }
  }
}

// Points on the far side are refused, or a file that has both halves would get every leg twice.
fn Draft.add_mirrored_points(edit self) {
  claim if succeeds {
    has_all_images(@points) and adds_only_images(@points, old @points)
  }

  claim identical(self, Draft { ..old self, points: @points })

  half = @points.values()
  for at, written in half {
    invariant every given in half { is_listed(given.value, @points) }
    invariant every _, given in @points {
      has_image(given.value, @points) or any i in at..half.size { half[i].value == given.value }
    }

    point = written.value
    if point.position.x < 0 {
      message = "with \"mirror\", give only the half of the bridle where x is 0 or more"
      fail Mistake { line: written.line, message }
    }

    if point.position.x > 0 { @add_point(mirroring.point_image(point), written.line) }
  }
}

fn Draft.point(self, name: Str, line: Int) -> NamedPoint {
  point = @points.get(name) else fail Mistake { line, message: "there's no point called {name}" }
  point.value
}

fn Draft.end(self, named: NamedEnd, line: Int) -> End {
  point = @point(named.point, line)
  tie = @ties.get(named.tie)
    else fail Mistake { line, message: "there's no allowance for {named.tie}" }
  End { point, tie: tie.value }
}

fn Draft.leg(self, first: NamedEnd, second: NamedEnd, line: Int) -> Leg {
  claim if succeeds { can_be_pulled(result) and are_ends_listed(result, @points) }

  leg = Leg { first: @end(first, line), second: @end(second, line), line }
  if leg.first.point.position == leg.second.point.position {
    fail Mistake { line, message: "both ends of this leg are in the same place" }
  }

  if leg.first.point.role == :attachment and leg.second.point.role == :attachment {
    fail Mistake {
      line,
      message: "both ends of this leg are on the kite, so the line can't pull it",
    }
  }

  leg
}

fn Draft.look_up_legs(self) -> List<Leg> {
  claim if succeeds {
    every leg in result { can_be_pulled(leg) and are_ends_listed(leg, @points) }
  }

  claim if succeeds {
    result.size == @legs.size
      and every i in 0..result.size { is_looked_up(result[i], @legs[i], self) }
  }

  @legs.map(written => @leg(written.value.0, written.value.1, written.line))
}

fn check_no_leg_is_repeated(legs: [Leg]) {
  claim succeeds == has_no_repeats(legs)

  var lines = Map<(Text, Text), Int>()
  for at, leg in legs {
    invariant every a: Text, b: Text {
      lines.has((a, b)) == any i in 0..at { joins(legs[i], a, b) }
    }

    (first, second) = (leg.first.point.name, leg.second.point.name)
    if lines.get((first, second)) is some(earlier_line) {
      fail repeated("a leg between {first} and {second}", leg.line, earlier_line)
    }

    lines[(first, second)] = leg.line
    lines[(second, first)] = leg.line
  }
}

// A point that nothing is tied to most likely means that a leg was left out.
fn check_every_point_is_used(points: Map<Text, Given<NamedPoint>>, legs: [Leg]) {
  claim succeeds == every name, _ in points {
    any leg in legs {
      leg.first.point.name == name or leg.second.point.name == name
    }
  }

  var used = Set<Text>()
  for leg in legs {
    used.add(leg.first.point.name)
    used.add(leg.second.point.name)
  }

  for name, point in points {
    if not used.has(name) {
      fail Mistake { line: point.line, message: "no leg is tied to {name}" }
    }
  }
}

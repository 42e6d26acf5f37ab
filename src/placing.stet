// Finds a position for each knot that the file gives by a `place` line.
//
// Which legs lead on from a knot doesn't depend on where it is. So the file is first read as a
// sketch, with a stand-in position for each placed knot. That gives the forks, and finds the same
// mistakes for placed knots as for fixed ones.
import ./aiming { Aim }
import ./branching { Fork }
import ./geometry { Point }
import ./layout { Given, Layout }
import ./mirroring
import ./statements { ExactMillimetres, Mistake, Place, PlacedKnot, Statement }

type Sketch { layout: Layout, placed: Map<Text, Given<PlacedKnot>>, is_mirrored: Bool }

// Returns the position of each placed knot, in the file's order.
pub fn place_knots(file: [(Int, Statement)]) -> Map<Text, Point> {
  placed = placed_knots(file)
  if placed.is_empty() { return Map() }
  is_mirrored = file.any(entry => entry.1 is :mirror)
  for _, given in placed {
    if given.value.says_spine and not is_mirrored {
      fail misplaced(given, "\"spine\" needs a \"mirror\" line")
    }
  }

  rough = stand_ins(file, placed, is_mirrored)
  sketch = Sketch { layout: Layout.of(layout.fix_knots(file, rough), rough), placed, is_mirrored }

  forks = branching.find_forks(sketch.layout)
  positions = sketch.positions(forks, sketch.aims(forks))
  Map.of(sketch.placed.keys(), name => (name, positions.get(name) else panic("it has a fork")))
}

fn placed_knots(file: [(Int, Statement)]) -> Map<Text, Given<PlacedKnot>> {
  var placed = Map<Text, Given<PlacedKnot>>()
  for (line, statement) in file {
    if statement is :placed_knot(knot) { placed[knot.name] = Given { value: knot, line } }
  }

  placed
}

// Each stand-in has a y of its own, so that it can't make a leg of no length. It's off the
// spine if its knot has an image.
fn stand_ins(
  file: [(Int, Statement)],
  placed: Map<Text, Given<PlacedKnot>>,
  is_mirrored: Bool,
) -> Map<Text, Point> {
  var taken = Set<Int>(), tow_name: Text? = none
  for (_, statement) in file {
    if statement is :place(place) { taken.add(place.position.y) }
    if statement is :tow_knot(name) { tow_name = name }
  }

  var positions = Map<Text, Point>(), y = 0
  for name, given in placed {
    while not taken.add(y) { y += 1 }
    has_image = is_mirrored and not given.value.says_spine and name != tow_name
    positions[name] = Point { x: if has_image { 1 } else { 0 }, y, z: 0 }
  }

  positions
}

// Returns the name that the file gives this point by, or its original if it's an image.
fn Sketch.written_name(self, place: Place) -> Text {
  if @is_mirrored and place.position.x < 0 { mirroring.place_image(place).name } else { place.name }
}

// Returns the `place` line for this point, or none if its position is given.
fn Sketch.line_for(self, place: Place) -> read Given<PlacedKnot>? {
  @placed.get(@written_name(place))
}

// Works from the kite toward the line. A fixed knot gets an aim too, but only its weight is used.
fn Sketch.aims(self, forks: [Fork]) -> Map<Text, Aim> {
  var aims = Map<Text, Aim>()
  for fork in reverse forks {
    var aim = Aim {}
    for branch in fork.branches { aim = aim.plus(@counted(branch.far_end, aims)) }
    aims[fork.knot.name] = aim
  }

  aims
}

// Returns what a leg with this far end adds to its knot's aim.
fn Sketch.counted(self, far_end: Place, aims: Map<Text, Aim>) -> Aim {
  if far_end.role == :attachment {
    return Aim.at(far_end.position, @layout.loads.get(@written_name(far_end))?.value else 1)
  }

  aim = aims.get(far_end.name) else panic("a fork comes after the one that pulls on it")
  if @line_for(far_end) is none { Aim.at(far_end.position, aim.weight) } else { aim }
}

// Works from the line toward the kite, and returns the position of every knot. Images are
// placed by the same rule as their originals, which treats both sides alike.
fn Sketch.positions(self, forks: [Fork], aims: Map<Text, Aim>) -> Map<Text, Point> {
  var positions = Map<Text, Point>()
  for fork in forks {
    start = fork.stem.map(stem => {
      positions.get(stem.far_end.name) else panic("a fork comes after the one that pulls on it")
    })

    aim = aims.get(fork.knot.name) else panic("every fork has an aim")
    positions[fork.knot.name] = @position(fork.knot, aim, start)
  }

  positions
}

// `start` is where the knot before this one is, or none if this is the flying line's.
fn Sketch.position(self, knot: Place, aim: Aim, start: Point?) -> Point {
  given = @line_for(knot) else return knot.position
  length = given.value.length
  if aim.weight == 0 { fail misplaced(given, "it leads to no point on the kite") }
  before = start else {
    return aim.up_the_line(@layout.angle, length)
      else fail misplaced(given, "it lands more than 100000 mm from the origin on one axis")
  }

  position = aim.approach(before, length) else {
    why = "a length of {ExactMillimetres.units(length)} mm reaches or passes its aim, which is"
      + " {aim.distance_from(before)} mm from the knot before it"
    fail misplaced(given, why)
  }

  // Only a knot with an image has a stand-in that's off the spine.
  if knot.position.x > 0 and position.x <= 0 {
    why = "it has an image, so it has to land at x above 0, and not at"
      + " {ExactMillimetres.units(position.x)}. If it belongs on the spine, end this line with \"spine\""
    fail misplaced(given, why)
  }

  position
}

fn misplaced(given: Given<PlacedKnot>, why: Str) -> Mistake {
  Mistake { line: given.line, message: "knot {given.value.name} can't be placed: {why}" }
}

// Finds a position for each knot that the file gives by a `place` line.
//
// Which legs lead on from a knot doesn't depend on where it is. So the file is first read as a
// sketch, with a stand-in position for each placed knot. That gives the forks, and finds the same
// mistakes for placed knots as for fixed ones.
import ./aiming { Aim }
import ./branching { Fork }
import ./geometry { Point }
import ./layout { Given, Layout }
import ./statements { ExactMillimetres, Mistake, Place, PlacedKnot, Statement }

type Sketch { layout: Layout, placed: Map<Text, Given<PlacedKnot>> }

// Returns the position of each placed knot, in the file's order.
pub fn place_knots(file: [(Int, Statement)]) -> Map<Text, Point> {
  placed = placed_knots(file)
  if placed.is_empty() { return Map() }
  sketch = Sketch { layout: Layout.of(file, stand_ins(file, placed)), placed }
  forks = branching.find_forks(sketch.layout)
  positions = sketch.positions(forks, sketch.aims(forks))
  Map.of(sketch.placed.keys(), name => (name, positions.get(name) else panic("it has a fork")))
}

fn placed_knots(file: [(Int, Statement)]) -> Map<Text, Given<PlacedKnot>> {
  var placed = Map<Text, Given<PlacedKnot>>()
  for (line, statement) in file {
    if statement is :placed_knot(knot) { placed[knot.name] = Given { value: knot, line } }
  }

  placed
}

// Each stand-in has a y of its own, so that it can't make a leg of no length.
fn stand_ins(file: [(Int, Statement)], placed: Map<Text, Given<PlacedKnot>>) -> Map<Text, Point> {
  var taken = Set<Int>()
  for (_, statement) in file {
    if statement is :place(place) { taken.add(place.position.y) }
  }

  var positions = Map<Text, Point>(), y = 0
  for name, _ in placed {
    while not taken.add(y) { y += 1 }
    positions[name] = Point { x: 0, y, z: 0 }
  }

  positions
}

// Returns the `place` line for this point, or none if its position is given.
fn Sketch.line_for(self, place: Place) -> read Given<PlacedKnot>? { @placed.get(place.name) }

// Works from the kite toward the line. A fixed knot gets an aim too, but only its weight is used.
fn Sketch.aims(self, forks: [Fork]) -> Map<Text, Aim> {
  var aims = Map<Text, Aim>()
  for fork in reverse forks {
    var aim = Aim {}
    for branch in fork.branches { aim = aim.plus(@counted(branch.far_end, aims)) }
    aims[fork.knot.name] = aim
  }

  aims
}

// Returns what a leg with this far end adds to its knot's aim.
fn Sketch.counted(self, far_end: Place, aims: Map<Text, Aim>) -> Aim {
  if far_end.role == :attachment {
    return Aim.at(far_end.position, @layout.loads.get(far_end.name)?.value else 1)
  }

  aim = aims.get(far_end.name) else panic("a fork comes after the one that pulls on it")
  if @line_for(far_end) is none { Aim.at(far_end.position, aim.weight) } else { aim }
}

// Works from the line toward the kite, and returns the position of every knot.
fn Sketch.positions(self, forks: [Fork], aims: Map<Text, Aim>) -> Map<Text, Point> {
  var positions = Map<Text, Point>()
  for fork in forks {
    start = fork.stem.map(stem => {
      positions.get(stem.far_end.name) else panic("a fork comes after the one that pulls on it")
    })

    aim = aims.get(fork.knot.name) else panic("every fork has an aim")
    positions[fork.knot.name] = @position(fork.knot, aim, start)
  }

  positions
}

// `start` is where the knot before this one is, or none if this is the flying line's.
fn Sketch.position(self, knot: Place, aim: Aim, start: Point?) -> Point {
  given = @line_for(knot) else return knot.position
  length = given.value.length
  if aim.weight == 0 { fail misplaced(given, "it leads to no point on the kite") }
  before = start else {
    return aim.up_the_line(@layout.angle, length)
      else fail misplaced(given, "it lands more than 100000 mm from the origin on one axis")
  }

  aim.approach(before, length) else {
    why = "a length of {ExactMillimetres.units(length)} mm reaches or passes its aim, which is"
      + " {aim.distance_from(before)} mm from the knot before it"
    fail misplaced(given, why)
  }
}

fn misplaced(given: Given<PlacedKnot>, why: Str) -> Mistake {
  Mistake { line: given.line, message: "knot {given.value.name} can't be placed: {why}" }
}

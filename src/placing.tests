import random
import vectors { Vec3 }
import ./bridle { Bridle }
import ./geometry { Coordinate }
import ./report
import ./statements { Load }
import ./testing/samples { delta, ladder }

// Returns each placed knot's name and position in micrometres, or else the mistake.
fn outcome(text: Str) -> Text {
  bridle = Bridle.parse(text) catch e { return report.mistake(e) }
  bridle.placed.map((name, at) => "{name} {at.x} {at.y} {at.z}").join(", ")
}

test "each knot is placed from the one before it" {
  expect outcome(ladder) == "rear 0 -162853 486896, mid 0 -37281 813594, tow 0 100000 1500000"
}

test "a fixed knot counts at its position, with the weight of all that's beyond it" {
  expect outcome(ladder.replace("place mid 700", "knot mid 60 -200 1000"))
    == "rear 39269 -251828 654480, tow 30000 100000 2000000"
}

test "a stand-in position never makes a leg of no length" {
  text = "angle 90\nline a\nallowance k 0\nplace a 9\nplace b 1\nattach p 0 0 0\n"
    + "attach q 0 0.001 0\nattach r 0 -0.001 0\nleg a:k b:k\nleg a:k p:k\nleg b:k q:k\nleg b:k r:k"
  expect outcome(text) == "a 0 0 9000, b 0 0 8000"
}

test "a length can't reach or pass the aim" {
  length = each("1529.706", "2000.000")
  expect outcome(ladder.replace("mid 700", "mid {length}"))
    == "line 10: knot mid can't be placed: a length of {length} mm reaches or passes its aim, which is 1529.7 mm from the knot before it"
  expect outcome(ladder.replace("mid 700", "mid 1529.705").replace("rear 350", "rear 1"))
    .starts_with("rear ")
}

test "a placed knot has to lead to the kite" {
  beyond = each("", "knot end 1 2 3\nleg stub:k end:k", "place end 5\nleg stub:k end:k")
  expect outcome("{ladder}\nplace stub 5\nleg mid:k stub:k\n{beyond}")
    == "line 18: knot stub can't be placed: it leads to no point on the kite"
}

test "a leg to a dead end weighs nothing" {
  expect outcome("{ladder}\nknot end 1 2 3\nleg mid:k end:k") == outcome(ladder)
}

test "a placed knot has to land within the limit on positions" {
  expect outcome(ladder.replace("tow 1500", "tow 100000").replace("a 0 400 0", "a 0 400 1"))
    == "line 11: knot tow can't be placed: it lands more than 100000 mm from the origin on one axis"
}

test "the old mistakes are the same for a placed knot as for a fixed one" {
  extra = each(
    "",
    "knot new 4 5 6",
    "place new 9",
    "attach new 4 5 6",
    "leg new:k new:k",
    "leg new:k a:k",
    "leg new:k nowhere:k",
    "leg new:k tow:hitch",
    "leg new:k tow:k\nleg tow:k new:k",
    "leg new:k tow:k\nleg new:k rear:k",
    "leg new:k tow:k\nleg new:k a:k\nload new 2",
  )
  complaint = outcome("{ladder}\nplace new 5\n{extra}")
  expect complaint.contains(": ") and complaint == outcome("{ladder}\nknot new 1 2 3\n{extra}")
}

test "a knot that lands on a point that it's tied to makes a leg of no length" {
  text = "angle 90\nline a\nallowance k 0\nplace a 5\nattach p 0 0 10\nattach q 0 0 0\n"
    + "leg a:k p:k\nleg a:k q:k"
  expect outcome(text) == "line 7: both ends of this leg are in the same place"
}

test "an aim counts the images, each with its original's load" {
  expect outcome(delta) == "fork 173186 150865 574833, tow 0 363933 1163992"
  expect outcome(delta.replace("tow 1200", "tow 1200 spine")) == outcome(delta)
}

test "legs can be written to a placed knot's image" {
  far_side = delta.replace("fork:", "fork':").replace("wing:", "wing':").replace("tail:", "tail':")
  expect outcome(far_side) == outcome(delta)
  expect outcome(far_side.replace("fork 650", "fork 5000"))
    .starts_with("line 11: knot fork can't be ")
}

test "a knot on the spine has no image" {
  on_spine = delta.replace("fork 650", "fork 650 spine")
  expect outcome(on_spine) == "fork 0 142874 552737, tow 0 363933 1163992"
  expect outcome(on_spine.replace("fork:loop tail", "fork':loop tail"))
    == "line 16: there's no point called fork'"
}

test "a knot with an image has to land on its own side" {
  complaint =
    "line 11: knot fork can't be placed: it has an image, so it has to land at x above 0, and"
      + " not at X. If it belongs on the spine, end this line with \"spine\""
  crossed = delta.replace("wing:", "wing':").replace("tail:", "tail':")
  expect outcome(crossed) == complaint.replace("X", "-173.186")
  expect outcome(delta.replace("wing 450", "wing 0").replace("tail 150", "tail 0"))
    == complaint.replace("X", "0.000")
  expect outcome(delta.replace("fork 650", "fork 0.001")) == complaint.replace("X", "0.000")
}

test "a knot can be placed from an image, across the spine" {
  text = "angle 90\nline tow\nmirror\nallowance k 0\nknot tow 0 0 1000\nplace a 100\nplace b 500\n"
    + "attach wing 800 0 0\nattach tip 400 0 0\nload wing 2\n"
    + "leg tow:k a:k\nleg a:k wing:k\nleg a:k b':k\nleg b:k tip:k"
  expect outcome(text) == "a 37139 0 907152, b 179915 0 456721"
}

test "spine needs mirror" {
  expect outcome(ladder.replace("mid 700", "mid 700 spine"))
    == "line 10: knot mid can't be placed: \"spine\" needs a \"mirror\" line"
}

test "with mirror, the old mistakes are the same for a placed knot as for a fixed one" {
  text = each(
    "{delta}\nattach fork' 0 0 0",
    "{delta}\nleg fork:loop fork':loop",
    "{delta}\nleg tow:loop fork':loop",
    "{delta}\nplace hub 9 spine\nleg fork:loop hub:loop\nleg hub:loop nose:loop",
    delta.replace("line tow", "line fork'"),
  )
  complaint = outcome(text)
  expect complaint.contains(": ")
  expect complaint == outcome(text.replace("place fork 650", "knot fork 1 2 3"))
}

test "without mirror, a name that looks like an image's is just a name" {
  expect outcome(ladder.replace(" d 0", " a' -0.001").replace(" d:", " a':"))
    == outcome(ladder.replace(" d 0", " d -0.001"))
}

type Across = Int where 1 <= it <= 900
type Along = Int where -900 <= it <= 900
type Reach = Int where 1 <= it <= 300_000

// A point of a generated bridle. It's a knot if another hangs from it, and is otherwise on the
// kite.
data Sprout { parent: u8, x: Across, y: Along, load: Load, length: Reach?, wants_spine: Bool }

// A slow model in floats, written from the rules alone. Point 0 is the flying line's knot.
data Model { sprouts: List<Sprout>, is_mirrored: Bool }

fn Model.parent(self, i: Int) -> Int { Int(@sprouts[i].parent) % i }

fn Model.depth(self, i: Int) -> Int {
  if i == 0 { 0 } else { @depth(@parent(i)) + 1 }
}

fn Model.children(self, i: Int) -> List<Int> {
  List.filled_by(@sprouts.size, k => k).filter(k => k > 0 and @parent(k) == i)
}

fn Model.is_on_spine(self, i: Int) -> Bool {
  @is_mirrored and (i == 0 or (@sprouts[i].wants_spine and @is_on_spine(@parent(i))))
}

// A placed knot's length in micrometres. Only the flying line's is long enough to reach the kite.
fn Model.length(self, i: Int) -> Int? {
  if @children(i).is_empty() { return none }
  (try @sprouts[i].length) + if i == 0 { 3_000_000 } else { 0 }
}

// Where the file would put the point, in micrometres.
fn Model.given(self, i: Int) -> Vec3<F64> {
  x = if @is_on_spine(i) { 0 } else { @sprouts[i].x }
  z = if @children(i).is_empty() { 0 } else { 3500 - 400 * @depth(i) }
  vectors.vec3(F64(x), F64(@sprouts[i].y), F64(z)).scale(1000.0)
}

// Returns each onward leg's weight, and where its far end counts.
fn Model.onward(self, i: Int) -> List<(F64, Vec3<F64>)> {
  var legs = List<(F64, Vec3<F64>)>()
  for k in @children(i) {
    weight = if @children(k).is_empty() {
      F64(@sprouts[k].load)
    } else {
      @onward(k).sum(leg => leg.0)
    }

    end = if @length(k) is none { @given(k) } else { @aim(k) }
    legs.push((weight, end))
    if @is_on_spine(i) and not @is_on_spine(k) {
      legs.push((weight, vectors.vec3(-end.x, end.y, end.z)))
    }
  }

  legs
}

fn Model.aim(self, i: Int) -> Vec3<F64> {
  legs = @onward(i)
  var aim = vectors.vec3(0.0, 0.0, 0.0)
  for (weight, end) in legs { aim = aim + end.scale(weight / legs.sum(leg => leg.0)) }
  aim
}

fn Model.lines(self, degrees: Int) -> List<Text> {
  var lines: List<Text> = ["angle {degrees}", "line p0", "allowance k 5"]
  if @is_mirrored { lines.push("mirror") }
  for i, sprout in @sprouts {
    if i > 0 { lines.push("leg p{i}:k p{@parent(i)}:k") }
    at = @given(i).scale(0.001)
    position = "{at.x} {at.y} {at.z}"
    if @length(i) is some(length) {
      spine = if i > 0 and @is_on_spine(i) { " spine" } else { "" }
      lines.push("place p{i} {ExactMillimetres.units(length)}{spine}")
    } else if @children(i).is_empty() {
      lines.append(["attach p{i} {position}", "load p{i} {sprout.load}"])
    } else {
      lines.push("knot p{i} {position}")
    }
  }

  lines
}

type Degrees = Int where 60 <= it <= 120

test "placed knots are where a model puts them, in any order of lines, and can be fixed there" (
  sprouts: [Sprout; 7],
  is_mirrored: Bool,
  degrees: Degrees,
  seed: u64,
) {
  model = Model { sprouts: copy sprouts[..], is_mirrored }
  var lines = model.lines(degrees)
  var rng = random.new(seed)
  rng.shuffle(edit lines)

  // The model follows its own rounded positions, as far as the first that's a mistake.
  var expected = Map<Text, Point>(), positions = List<Vec3<F64>>(), is_mistake = false
  for i in 0..sprouts.size {
    length = model.length(i) else {
      positions.push(model.given(i))
      continue
    }

    radians = F64(degrees).to_radians()
    start = if i == 0 { model.aim(i) } else { positions[model.parent(i)] }
    way = if i == 0 {
      vectors.vec3(0.0, radians.cos(), radians.sin())
    } else {
      model.aim(i) - start
    }

    // A knot can only land on a half along an axis where the line's slope is 0, 1/2 or 1.
    step = way.scale(F64(length) / way.length())
    at = Point {
      x: landed(start.x, step.x, i == 0),
      y: landed(start.y, step.y, i == 0 and degrees % 30 == 0),
      z: landed(start.z, step.z, i == 0 and degrees == 90),
    }

    if i > 0 and F64(length) > way.length() - 1e-7 { is_mistake = true }
    if is_mirrored and not model.is_on_spine(i) and at.x <= 0 { is_mistake = true }
    if is_mistake { break }
    expected["p{i}"] = at
    positions.push(vectors.vec3(F64(at.x), F64(at.y), F64(at.z)))
  }

  if is_mistake {
    expect outcome(lines.join("\n")).contains(" can't be placed: ")
    return
  }

  bridle = Bridle.parse(lines.join("\n"))
  expect bridle.placed == expected

  var printed = report.knot_lines(bridle.placed).lines().map(line => "{line}").reversed()
  _blank = printed.pop()
  for edit line in lines {
    if line.starts_with("place ") { line = printed.pop() else panic("a knot wasn't printed") }
  }

  expect printed.is_empty() and Bridle.parse(lines.join("\n")).layout.legs == bridle.layout.legs
}

// Rounds start + step. A float may be a little under an exact half, so that's allowed for.
fn landed(start: F64, step: F64, can_be_half: Bool) -> Coordinate {
  nudge = if not can_be_half { 0.0 } else if start + step < 0.0 { -1e-8 } else { 1e-8 }
  rounded = start.floor() + (start - start.floor() + step + nudge).round()
  rounded.to_int(-100_000_000, 100_000_000) else panic("it's in range")
}

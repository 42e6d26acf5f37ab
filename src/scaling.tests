import ./bridle { Bridle }
import ./report
import ./statements { Allowance, ExactMillimetres }

// Returns the far end of a leg from (0, 0, 400) to `position`, in micrometres, or else the mistake.
fn outcome(position: Str, extra_lines: Str) -> Text {
  text = "attach tip {position}\nleg tow:k tip:k\nknot tow 0 0 400\nangle 90\nline tow\n"
    + "allowance k 10\n{extra_lines}"
  bridle = Bridle.parse(text) catch e { return report.mistake(e) }
  at = bridle.layout.legs[0].second.point.position
  "{at.x} {at.y} {at.z}"
}

test "a position is rounded, multiplied and rounded again, with halves away from zero" {
  expect outcome("0.001 -0.001 0.005", "scale 0.5") == "1 -1 3"
  expect outcome("0.001 -0.001 0.005", "scale 0.499") == "0 0 2"
  expect outcome("0.0014 -0.0005 0.0004", "scale 10") == "10 -10 0"
}

test "a point has to be within the limit at both sizes" {
  expect outcome("10000 -10000 0", "scale 10") == "100000000 -100000000 0"
  expect outcome(each("66666.667 0 0", "0 -66666.667 0", "0 0 66666.667"), "scale 1.5")
    == "line 1: at scale 1.5, tip is more than 100000 mm from the origin on one axis"
  expect outcome("100000.001 0 0", "scale 0.1")
    == "line 1: \"100000.001\" isn't a coordinate of -100000 to 100000 mm"
}

test "a point can shrink to x = 0 only if it has no image" {
  expect outcome("0.004 0 0", "scale 0.1") == "0 0 0"
  expect outcome("0.0004 0 0", "scale 10\nmirror") == "0 0 0"
  expect outcome("0.005 0 0", "scale 0.1\nmirror") == "1 0 0"
  expect outcome("0.004 0 0", "scale 0.1\nmirror")
    == "line 1: at scale 0.1, tip shrinks to x = 0, where it would lose its image"
}

test "the plan's own mistakes come first, and shrinking doesn't hide them" {
  expect outcome("-0.004 0 0", "scale 0.1\nmirror")
    == "line 1: with \"mirror\", give only the half of the bridle where x is 0 or more"
  expect outcome("20000 0 0", "scale 10\nscale 2") == "line 8: the scale is already given on line 7"
}

test "a placed knot makes the same mistakes as a fixed one" {
  (wing, tow, fork, scale, mistake) = each(
    ("900", "10001", "50", "10", "line 1: at scale 10, tow is more than 100000 mm from the origin"),
    (
      "900",
      "100000",
      "50",
      "0.1",
      "line 1: knot tow can't be placed: it lands more than 100000 mm",
    ),
    ("0.04", "500", "50", "0.1", "line 2: at scale 0.1, fork shrinks to x = 0"),
    ("300", "400", "499.999", "0.1", "line 3: at scale 0.1, both ends of this leg are in the same"),
  )
  text = "place tow {tow}\nplace fork {fork}\nleg fork:k wing:k\nleg tow:k fork:k\n"
    + "attach wing {wing} 0 1\nangle 90\nline tow\nallowance k 10\nmirror\nscale {scale}"
  var complaint = "accepted"
  _ = Bridle.parse(text) catch e { complaint = report.mistake(e) }
  expect complaint.starts_with(mistake)
}

type Factor = Int where 100 <= it <= 10_000  // in thousandths

// A slow model, written from the rules alone. It multiplies the numbers in a line of the file.
fn by_hand(line: Str, factor: Factor) -> Text {
  words = line.words().list()
  if words.size != 5 { return line }
  numbers = words[2..].map(word => {
    exact = (word.replace(".", "").to_int() else panic("it has three decimals")) * factor
    ExactMillimetres.units(exact.sign() * ((exact.abs() + 500) / 1000)).text()
  })

  "{words[0]} {words[1]} {numbers.join(" ")}"
}

// Some of these are small enough to shrink to nothing, and some large enough to pass the limit.
type Digit = Int where -9 <= it <= 9
type Magnitude = tiny | usual | huge
data Drawn { x: Digit, y: Digit, z: Digit, size: Magnitude }

fn Drawn.words(self, is_mirrored: Bool) -> Text {
  step = match @size {
    :tiny => 1
    :usual => 100_003
    :huge => 3_000_001
  }

  x = if is_mirrored { @x.abs() + 1 } else { @x }
  [x, @y, @z].map(n => ExactMillimetres.units(n * step).text()).join(" ")
}

// Returns each leg's ends and lengths, or else the line of the mistake.
fn cuts_of(lines: [Text]) -> List<Text> {
  bridle = Bridle.parse(lines.join("\n")) catch e { return ["line {e.line else 0}"] }
  List.filled_by(bridle.cuts.size, i => "{bridle.layout.legs[i]} {bridle.cuts[i]}")
}

test "a scaled bridle is cut as one that's multiplied by hand, however its knots are given" (
  points: [Drawn; 3],
  is_placed: Bool,
  is_mirrored: Bool,
  allowance: Allowance,
  factor: Factor,
  scale_at: u8,
) {
  fork = if is_placed { "place fork 700.001" } else { "knot fork {points[2].words(is_mirrored)}" }
  var lines: List<Text> = [
    "place tow 3000.007",
    fork,
    "attach a {points[0].words(is_mirrored)}",
    "attach b {points[1].words(is_mirrored)}",
    "angle 80",
    "line tow",
    "load a 3",
    "allowance k {allowance}",
    "leg tow:k fork:k",
    "leg fork:k a:k",
    "leg b:k fork:k",
    if is_mirrored { "mirror" } else { "" },
  ]

  // A blank line keeps the scale's place, so that the others keep their numbers.
  at = Int(scale_at) % (lines.size + 1)
  lines.insert(at, "")
  var scaled = copy lines
  scaled[at] = "scale {ExactMillimetres.units(factor)}"
  plan = Bridle.parse(lines.join("\n")) catch _ {
    expect cuts_of(scaled) == cuts_of(lines)
    return
  }

  multiplied = with_knot_lines(lines, plan.placed).map(line => by_hand(line, factor))

  // By hand, a point that shrinks to x = 0 would lose its image unnoticed.
  refused = multiplied.find_where(line => {
    words = line.words().list()
    _ = statements.parse(line) catch _ { return true }
    is_mirrored and words.size == 5 and words[1] != "tow" and words[2] == "0.000"
  })

  if refused is some(index) {
    expect cuts_of(scaled) == ["line {index + 1}"]
    return
  }

  expect cuts_of(scaled) == cuts_of(multiplied)
  bridle = Bridle.parse(scaled.join("\n")) catch _ { return }
  expect cuts_of(with_knot_lines(scaled, bridle.placed)) == cuts_of(scaled)
}

// Replaces each `place` line with the `knot` line that's printed for it.
fn with_knot_lines(lines: [Text], placed: Map<Text, Point>) -> List<Text> {
  printed = report.knot_lines(placed)
  lines.map(line => {
    ["place", name, ..] = line.words().list() else return line
    "{printed.lines().first_where(knot => knot.starts_with("knot {name} ")) else panic("it's printed")}"
  })
}
